// What the browser's Back and Forward do.
import test_tabs { BrowserTab, css, open_tab }
import ./helpers { needs, shoot, status, strip }

with test_tabs

fn heading(tab: BrowserTab) -> Text { tab.texts(css(".set h2 small")).join("") }

fn has_dialog(tab: BrowserTab) -> Bool { tab.count(css("dialog")) > 0 }

fn watch_second_scene() -> BrowserTab {
  tab = open_tab("/?scene=1&film=43")
  tab.click("Next scene")
  shoot(tab, [8])
  tab.click("Watch the movie")
  expect has_dialog(tab)
  tab
}

fn expect_first_scene_finished(tab: BrowserTab) {
  expect not has_dialog(tab) and heading(tab) == "Scene 1"
  expect status(tab) == "All parked in 2 frames, the fewest possible!"
}

test "Back closes the movie, and does nothing else" {
  tab = watch_second_scene()
  tab.back()
  expect not has_dialog(tab) and heading(tab) == "Scene 2"
  expect status(tab) == "All parked in 1 frame, the fewest possible!"
  tab.back()
  expect_first_scene_finished(tab)
}

test "leaving the movie by Close or Escape costs no extra Back" {
  tab = watch_second_scene()
  if each(true, false) { tab.click("Close") } else { tab.press("escape") }
  tab.back()
  expect_first_scene_finished(tab)
}

test "Back closes a dialog on a page that was opened straight from a link" {
  tab = open_tab("/?scene=3&film=5")
  for button in ["Scenes", "How it works"] {
    tab.click(button)
    tab.back()
    expect not has_dialog(tab) and needs(tab) == ["Ada needs +4", "Bess needs +1"]
  }

  tab.click("Scenes")
  tab.click(css(".title", text: "2. The Wrong Way"))
  expect not has_dialog(tab) and heading(tab) == "Scene 2"
  tab.back()
  expect not has_dialog(tab) and heading(tab) == "Scene 3"
  expect strip(tab) == ["start", "gap 5", "2", "spare"]
}
