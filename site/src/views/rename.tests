import test_tabs { BrowserTab, becomes_true, css, open_blank_tab }
import ../helpers/models { homemade_code }
import ../helpers/page {
  dialog_count, has_dialog, heading, needs, nudge, on_screen, open_workshop, play_homemade,
  rename_entry, ruling, shelved, shoot, status, strip, tab_playing_hay,
}

with test_tabs

fn titles(tab: BrowserTab) -> List<Text> { tab.texts(css(".homemade .title")) }

test "a renamed scene keeps its best film, and has its new title wherever it's shown" {
  set_time_limit(120s)
  tab = tab_playing_hay()
  shoot(tab, [4, 4])
  tab.click("Scenes")
  tab.click(css(".title", text: "1. A Stranger Rolls In"))
  rename_entry(tab, "Oats")
  expect titles(tab) == ["Oats"] and tab.texts(css(".homemade .record")) == ["★ 2 frames"]
  tab.reload()
  expect shelved(tab) == ["Oats: ★ 2 frames"] and tab.address() == "/?scene=1"

  tab.click("Scenes")
  tab.click("Watch all my scenes")
  expect becomes_true(5s, () => on_screen(tab) == "Oats starring Ada and Bess")
  tab.set_frame_rate(12)
  expect becomes_true(60s, () => {
    on_screen(tab) == "The End Shot in 2 frames. No wagon was harmed."
  })

  tab.click("Close")
  tab.click("Scenes")
  tab.click(css(".homemade .scene"))
  expect heading(tab) == "Homemade Oats" and status(tab) == "3 frames left."
  expect needs(tab) == ["Ada needs +4", "Bess needs −5"]
}

test "an entry keeps its place, and different puzzles may share a title" {
  set_time_limit(120s)
  tab = tab_playing_hay()
  for (scene, title) in [(1, "Barley"), (8, "Corn")] {
    tab.visit("/?scene={scene}")
    open_workshop(tab)
    tab.type("Title", title)
    tab.click("Play")
  }

  tab.click("Scenes")
  expect titles(tab) == ["Corn", "Barley", "Hay"]
  rename_entry(tab, "Hay", place: 2)
  expect titles(tab) == ["Corn", "Hay", "Hay"]
  expect tab.texts(css(".homemade li:nth-child(2) .cast b")) == ["A"]
  tab.click(css(".homemade li:nth-child(2) .remove"))
  tab.click(css(".confirm button", text: "Remove"))
  tab.reload()
  tab.click("Scenes")
  expect titles(tab) == ["Corn", "Hay"]
  expect tab.texts(css(".homemade li:nth-child(2) .cast b")) == ["A", "B"]
}

test "Cancel, Escape and Back change nothing" {
  set_time_limit(120s)
  tab = tab_playing_hay()
  tab.click("Scenes")
  for way_out in ["Cancel", "Escape", "Back"] {
    tab.click("Rename Hay")
    expect tab.value("Title") == "Hay"
    tab.type("Title", "Oats")
    match way_out {
      "Cancel" => tab.click("Cancel")
      "Escape" => tab.press("escape")
      else => {
        tab.back()
        expect not has_dialog(tab)
        tab.forward()
      }
    }

    expect dialog_count(tab) == 1 and titles(tab) == ["Hay"]
    expect heading(tab) == "Homemade Hay"
  }
}

test "a new title follows the workshop's rules" {
  set_time_limit(120s)
  tab = tab_playing_hay()
  for (typed, listed) in [
    (" Hay ", "Hay"),
    ("  Hay & Oats #1, 50% ¡olé!  ", "Hay & Oats #1, 50% ¡olé!"),
    ("   ", "Untitled"),
    ("x".repeat(41), "x".repeat(40)),
    ("🐴".repeat(41), "🐴".repeat(40)),
  ] {
    rename_entry(tab, typed)
    expect titles(tab) == [listed] and dialog_count(tab) == 1
    expect tab.attribute(css(".rename"), "aria-label") == "Rename {listed}"
  }
}

test "the keyboard can rename a scene, and ends where it began" {
  set_time_limit(120s)
  tab = tab_playing_hay()
  if each(true, false) { tab.visit("/?scene=1") }
  tab.click("Scenes")
  tab.press_in("Rename Hay", "enter")
  tab.press("escape")
  expect tab.is_focused("Rename Hay")
  tab.press("enter")

  // These replace the old title, and aren't taken for shortcuts.
  for key in ["4", "s", "enter"] { tab.press(key) }
  expect titles(tab) == ["4s"] and tab.is_focused("Rename 4s")
  expect status(tab) == "3 frames left."
}

fn address(title: Str, film: Str) -> Text { "/?scene={homemade_code(title)}&film={film}" }

test "the open scene takes its new title and keeps its film, however Scenes is left" {
  set_time_limit(120s)
  tab = tab_playing_hay()
  shoot(tab, [4])
  rename_entry(tab, "Oats")
  expect heading(tab) == "Homemade Oats" and tab.address() == address("Oats", "4") + "#dialog"
  match each("Close", "Back", "reload", "choose it", "choose another") {
    "Close" => tab.click("Close")
    "Back" => tab.back()
    "reload" => tab.reload()
    "choose it" => tab.click(css(".homemade .scene"))
    else => {
      tab.click(css(".title", text: "8. The Standoff"))
      tab.reload()
      tab.back()
    }
  }

  for _ in 0..2 {
    expect not has_dialog(tab) and tab.address() == address("Oats", "4")
    expect heading(tab) == "Homemade Oats" and status(tab) == "2 frames left."
    expect strip(tab) == ["start", "gap 4", "2", "spare"]
    tab.reload()
  }

  shoot(tab, [4])
  expect status(tab) == "All parked in 2 frames, the fewest possible!"
  expect shelved(tab) == ["Oats: ★ 2 frames"]

  // The renaming has left no step of its own.
  tab.back()
  expect tab.address() == "/?scene=2"
}

fn copy_movie_link(tab: BrowserTab) -> Text {
  tab.click("Watch the movie")
  tab.click("Copy link")
  tab.click("Close")
  link = tab.copied() else panic("nothing was copied")
  "/?{link.cut('?').1 else ""}"
}

test "a link gives the title that it had when it was copied" {
  set_time_limit(120s)
  tab = tab_playing_hay()
  shoot(tab, [4, 4])
  first = copy_movie_link(tab)
  rename_entry(tab, "Oats")
  tab.click("Close")
  second = copy_movie_link(tab)
  friend = open_blank_tab(browser: "friend")
  for (viewer, link, title) in [
    (friend, first, "Hay"),
    (friend, second, "Oats"),
    (tab, first, "Hay"),
  ] {
    viewer.visit(link)
    expect heading(viewer) == "Homemade {title}"
    expect status(viewer) == "All parked in 2 frames, the fewest possible!"
  }

  expect shelved(tab) == ["Oats: ★ 2 frames"]
}

test "a renamed scene's best film can be bettered, and the workshop still makes another scene" {
  set_time_limit(120s)
  tab = tab_playing_hay()
  shoot(tab, [1, 3, 4])
  rename_entry(tab, "Oats")
  tab.click("Close")
  expect shelved(tab) == ["Oats: ✓ 3 frames"]
  tab.click("Retake")
  shoot(tab, [4, 4])
  expect shelved(tab) == ["Oats: ★ 2 frames"]

  // That goes for the title that it used to have, too.
  title = each("Rye", "Hay")
  open_workshop(tab)
  tab.type("Title", title)
  tab.click("Play")
  expect heading(tab) == "Homemade {title}"
  expect shelved(tab) == ["{title}: Not finished", "Oats: ★ 2 frames"]
}

test "Back restores a film that was cut before a renaming, under the latest title" {
  set_time_limit(120s)
  tab = tab_playing_hay()
  shoot(tab, [4, 4])
  tab.click("Retake")
  latest = each("Rye", "Hay")
  for title in ["Oats", latest] { rename_entry(tab, title) }
  tab.click("Close")
  tab.back()
  expect not has_dialog(tab) and tab.address() == address(latest, "44")
  tab.forward()
  expect not has_dialog(tab) and tab.address() == address(latest, "")
}

test "renaming one scene leaves an open copy with another title as it is" {
  set_time_limit(120s)
  tab = tab_playing_hay()
  play_homemade(tab, "Rye")
  rename_entry(tab, "Oats", place: 2)
  expect titles(tab) == ["Rye", "Oats"] and heading(tab) == "Homemade Rye"
}

test "a scene's draft stays with it, and takes the new title unless it has its own" {
  set_time_limit(120s)
  (drafted, expected) = each(("Hay", "Oats"), ("Rye", "Rye"))
  tab = tab_playing_hay()
  open_workshop(tab)
  nudge(tab, "Bess", "Mark", 1)
  tab.type("Title", drafted)
  tab.click("Close")
  rename_entry(tab, "Oats")
  tab.click("Make a scene")
  expect tab.value("Title") == expected and ruling(tab) == "Par 3, in 1 way."
}

test "Watch all my scenes follows the list after a renaming, and has no link or next scene" {
  set_time_limit(120s)
  tab = tab_playing_hay()
  shoot(tab, [4, 4])
  tab.visit("/?scene=1")
  open_workshop(tab)
  tab.type("Title", "Barley")
  tab.click("Play")
  shoot(tab, [4, 2, 1])
  rename_entry(tab, "Oats", place: 2)
  tab.click("Close")
  expect shelved(tab) == ["Barley: ✓ 3 frames", "Oats: ★ 2 frames"]

  tab.set_frame_rate(12)
  tab.click("Scenes")
  tab.click("Watch all my scenes")
  for card in [
    "Barley starring Ada",
    "Oats starring Ada and Bess",
    "The End Shot in 5 frames. No wagon was harmed.",
  ] {
    expect becomes_true(60s, () => on_screen(tab) == card)
  }

  // The first is the sound's switch, which has only an icon.
  expect tab.texts(css(".lobby button")) == ["", "Play again", "Close"]
}

test "after a reload, an earlier step has the old title, which gets the film that's shot there" {
  set_time_limit(120s)
  tab = tab_playing_hay()
  shoot(tab, [4])
  tab.click("Scenes")
  tab.click(css(".title", text: "1. A Stranger Rolls In"))
  rename_entry(tab, "Oats")
  tab.click("Close")
  tab.reload()
  tab.back()
  expect heading(tab) == "Homemade Hay" and status(tab) == "2 frames left."
  shoot(tab, [4])
  expect shelved(tab) == ["Oats: Not finished"]
  open_workshop(tab)
  tab.click("Play")
  expect shelved(tab) == ["Hay: ★ 2 frames", "Oats: Not finished"]
}
