import test_tabs { BrowserTab, css, wait }

// Shoots a frame at each of these gaps, and lets the wagons come to rest after each.
pub fn shoot(tab: BrowserTab, gaps: [Int]) {
  for gap in gaps {
    tab.click("Gap {gap}")
    tab.click("Shoot at gap {gap}")
    wait(3s)
  }
}

pub fn needs(tab: BrowserTab) -> List<Text> { tab.texts(css(".need")) }
