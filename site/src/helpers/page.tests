// For driving the page, and reading what it says.
import test_tabs { BrowserTab, css, open_tab, role, wait }
import ./models { homemade_code }

// Shoots a frame at each of these gaps, and lets the wagons come to rest after each. The frame rate
// is lowered meanwhile, since painting the town is most of what a test costs.
pub fn shoot(tab: BrowserTab, gaps: [Int]) {
  tab.set_frame_rate(4)
  for gap in gaps {
    tab.click("Gap {gap}")
    tab.click("Shoot at gap {gap}")
    wait(3s)
  }

  tab.set_frame_rate(60)
}

pub fn open_workshop(tab: BrowserTab) {
  tab.click("Scenes")
  tab.click("Make a scene")
}

// Moves a wagon's "Start" or "Mark" by the keyboard, forward or else back.
pub fn nudge(tab: BrowserTab, wagon: Str, piece: Str, squares: Int) {
  tab.click(role(:tab, wagon))
  for _ in 0..squares.abs() {
    tab.press_in(piece, if squares > 0 { "right" } else { "left" })
  }
}

// Each homemade scene's title and best film.
pub fn shelved(tab: BrowserTab) -> List<Text> {
  tab.click("Scenes")
  (titles, records) = (tab.texts(css(".homemade .title")), tab.texts(css(".homemade .record")))
  tab.click("Close")
  List.filled_by(titles.size, i => "{titles[i]}: {records[i]}")
}

// Makes the scene of `homemade_code` in the workshop, and chooses Play, which lists it. Gaps 4 and
// 4 finish it at par, and 1, 3 and 4 with the spare frame.
pub fn play_homemade(tab: BrowserTab, title: Str) {
  tab.visit("/?scene=2")
  open_workshop(tab)
  nudge(tab, "Bess", "Mark", 1)
  tab.type("Title", title)
  tab.click("Play")
}

// A new tab that has just made Hay in the workshop, and has it open with a blank film.
pub fn tab_playing_hay() -> BrowserTab {
  tab = open_tab("/")
  play_homemade(tab, "Hay")
  tab
}

// The page hears of it as if another tab had saved it.
pub fn store_homemade_file(tab: BrowserTab, name: Str) {
  tab.store_file("homemade/{name}", "".bytes)
}

// An ending such as "@5" lists the scene as made at that time, and one such as "-44" is its film.
pub fn store_keepsake(tab: BrowserTab, title: Str, ending: Str) {
  store_homemade_file(tab, "{homemade_code(title)}{ending}")
}

// Gives a title to the entry at this place in the list, and leaves Scenes open.
pub fn rename_entry(tab: BrowserTab, title: Str, place: Int = 1) {
  if not has_dialog(tab) { tab.click("Scenes") }
  tab.click(css(".homemade li:nth-child({place}) .rename"))
  tab.type("Title", title)
  tab.press("enter")
}

pub fn dialog_count(tab: BrowserTab) -> Int { tab.count(css("dialog")) }

pub fn has_dialog(tab: BrowserTab) -> Bool { dialog_count(tab) > 0 }

// The open scene's label and title.
pub fn heading(tab: BrowserTab) -> Text { tab.texts(css(".set h2")).join("") }

// What the movie says that it's showing.
pub fn on_screen(tab: BrowserTab) -> Text { tab.name_of(css("#screen")) }

pub fn ruling(tab: BrowserTab) -> Text { tab.texts(css(".verdict p")).join("") }

pub fn needs(tab: BrowserTab) -> List<Text> { tab.texts(css(".need")) }

pub fn status(tab: BrowserTab) -> Text { tab.texts(css(".cuts p")).join("") }

pub fn strip(tab: BrowserTab) -> List<Text> { tab.texts(css(".strip li")) }
