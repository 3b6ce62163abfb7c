// For driving the page, and reading what it says.
import test_tabs { BrowserTab, css, role, wait }

// Shoots a frame at each of these gaps, and lets the wagons come to rest after each. The frame rate
// is lowered meanwhile, since painting the town is most of what a test costs.
pub fn shoot(tab: BrowserTab, gaps: [Int]) {
  tab.set_frame_rate(4)
  for gap in gaps {
    tab.click("Gap {gap}")
    tab.click("Shoot at gap {gap}")
    wait(3s)
  }

  tab.set_frame_rate(60)
}

pub fn open_workshop(tab: BrowserTab) {
  tab.click("Scenes")
  tab.click("Make a scene")
}

// Moves a wagon's "Start" or "Mark" by the keyboard, forward or else back.
pub fn nudge(tab: BrowserTab, wagon: Str, piece: Str, squares: Int) {
  tab.click(role(:tab, wagon))
  for _ in 0..squares.abs() {
    tab.press_in(piece, if squares > 0 { "right" } else { "left" })
  }
}

// Each homemade scene's title and best film.
pub fn shelved(tab: BrowserTab) -> List<Text> {
  tab.click("Scenes")
  (titles, records) = (tab.texts(css(".homemade .title")), tab.texts(css(".homemade .record")))
  tab.click("Close")
  List.filled_by(titles.size, i => "{titles[i]}: {records[i]}")
}

// Gaps 4 and 4 finish it at par, and 1, 3 and 4 with the spare frame.
pub fn make_and_play(tab: BrowserTab, title: Str) {
  tab.visit("/?scene=2")
  open_workshop(tab)
  nudge(tab, "Bess", "Mark", 1)
  tab.type("Title", title)
  tab.click("Play")
}

// Gives a title to the entry at this place in the list, and leaves Scenes open.
pub fn rename_entry(tab: BrowserTab, title: Str, place: Int = 1) {
  if tab.count(css("dialog")) == 0 { tab.click("Scenes") }
  tab.click(css(".homemade li:nth-child({place}) .rename"))
  tab.type("Title", title)
  tab.press("enter")
}

pub fn ruling(tab: BrowserTab) -> Text { tab.texts(css(".verdict p")).join("") }

pub fn needs(tab: BrowserTab) -> List<Text> { tab.texts(css(".need")) }

pub fn status(tab: BrowserTab) -> Text { tab.texts(css(".cuts p")).join("") }

pub fn strip(tab: BrowserTab) -> List<Text> { tab.texts(css(".strip li")) }
