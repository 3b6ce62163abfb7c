import test_tabs { BrowserTab, css, wait }

// Shoots a frame at each of these gaps, and lets the wagons come to rest after each. The frame rate
// is lowered meanwhile, since painting the town is most of what a test costs.
pub fn shoot(tab: BrowserTab, gaps: [Int]) {
  tab.set_frame_rate(4)
  for gap in gaps {
    tab.click("Gap {gap}")
    tab.click("Shoot at gap {gap}")
    wait(3s)
  }

  tab.set_frame_rate(60)
}

pub fn needs(tab: BrowserTab) -> List<Text> { tab.texts(css(".need")) }
