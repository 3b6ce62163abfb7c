import test_tabs { BrowserTab, becomes_true, css, open_tab }
import ./helpers/models { homemade_code }
import ./helpers/page {
  dialog_count, has_dialog, needs, nudge, on_screen, open_workshop, play_homemade, rename_entry,
  ruling, shelved, shoot, store_homemade_file, store_keepsake, tab_playing_hay,
}

with test_tabs

fn remove_first(tab: BrowserTab, answer: Str = "Remove") {
  tab.click("Scenes")
  tab.click(css(".homemade li:first-child .remove"))
  tab.click(css(".confirm button", text: answer))
  tab.click("Close")
}

test "a scene is listed once with its best film, and any change makes another" {
  set_time_limit(120s)
  tab = tab_playing_hay()
  shoot(tab, [1, 3, 4])
  tab.reload()
  expect shelved(tab) == ["Hay: ✓ 3 frames"]
  tab.click("Scenes")
  expect tab.texts(css(".tally")) == ["0 of 12 finished, 0 in the fewest frames"]
  tab.click("Close")
  tab.click("Retake")
  shoot(tab, [4, 4])
  open_workshop(tab)
  tab.click("Play")
  shoot(tab, [1, 3, 4])
  expect shelved(tab) == ["Hay: ★ 2 frames"]

  open_workshop(tab)
  nudge(tab, "Bess", "Mark", 1)
  expect ruling(tab) == "Par 3, in 1 way."
  tab.click("Play")
  expect shelved(tab) == ["Hay: Not finished", "Hay: ★ 2 frames"]
  remove_first(tab)
  tab.reload()
  expect shelved(tab) == ["Hay: ★ 2 frames"]
  tab.click("Scenes")
  tab.click(css(".homemade .scene"))
  expect needs(tab) == ["Ada needs +4", "Bess needs −5"]
}

test "Remove asks first, and takes the best film too" {
  set_time_limit(120s)
  tab = tab_playing_hay()
  shoot(tab, [4, 4])
  remove_first(tab, answer: "Cancel")
  tab.click("Scenes")
  tab.click("Remove Hay")
  tab.back()
  expect not has_dialog(tab) and shelved(tab) == ["Hay: ★ 2 frames"]
  remove_first(tab)
  expect shelved(tab) == []
  play_homemade(tab, "Hay")
  expect shelved(tab) == ["Hay: Not finished"]
}

test "a friend's link lists nothing and earns nothing, and nor does Copy link" {
  set_time_limit(120s)
  tab = open_tab("/?scene={homemade_code("Hay")}&film=44")
  open_workshop(tab)
  tab.click("Copy link")
  tab.click("Close")
  expect shelved(tab) == []
  play_homemade(tab, "Hay")
  expect shelved(tab) == ["Hay: Not finished"]
}

test "finishing a friend's scene doesn't list it, and its film shows once Play does" {
  set_time_limit(120s)
  tab = open_tab("/?scene={homemade_code("Hay")}&film=4")
  shoot(tab, [4])
  expect shelved(tab) == []
  open_workshop(tab)
  tab.click("Play")
  expect shelved(tab) == ["Hay: ★ 2 frames"]
}

test "two tabs keep each other's scenes, and the shorter of two films shot at the same moment" {
  set_time_limit(120s)
  (first, second) = (open_tab("/"), open_tab("/"))
  play_homemade(first, "Hay")
  play_homemade(second, "Oats")
  first.visit("/?scene={homemade_code("Hay")}&film=4")
  second.visit("/?scene={homemade_code("Hay")}&film=13")
  for tab in [first, second] { tab.press("4") }
  for tab in [first, second] { tab.press("s") }
  expect shelved(first) == ["Oats: Not finished", "Hay: ★ 2 frames"]
  second.reload()
  expect shelved(second) == ["Oats: Not finished", "Hay: ★ 2 frames"]
}

test "a file that makes no sense loses no other, and a listing that's found is shown" {
  tab = tab_playing_hay()
  shoot(tab, [4, 4])
  for name in ["", "h00z@1"] { store_homemade_file(tab, name) }
  store_keepsake(tab, "Hay", "-1")
  store_keepsake(tab, "Oats", "@1")
  expect shelved(tab) == ["Hay: ★ 2 frames", "Oats: Not finished"]
}

test "the player is told of a scene that can't be saved, and it's saved once there's room" {
  tab = open_tab("/?scene=2")
  tab.set_storage_full(true)
  open_workshop(tab)
  tab.click("Play")
  expect tab.has_text(css(".toast"), "couldn't be saved")
  expect shelved(tab) == ["The Wrong Way: Not finished"]
  tab.set_storage_full(false)
  shoot(tab, [8])
  tab.reload()
  expect shelved(tab) == ["The Wrong Way: ★ 1 frame"]
}

test "Watch all my scenes plays the finished homemade ones after the written ones" {
  set_time_limit(120s)
  tab = tab_playing_hay()
  shoot(tab, [4, 4])
  play_homemade(tab, "Oats")
  tab.click("Scenes")
  expect tab.is_enabled("Watch all my scenes")
  tab.visit("/?scene=2")
  shoot(tab, [8])
  tab.click("Scenes")
  tab.click("Watch all my scenes")
  for card in [
    "The Wrong Way starring Ada and Bess",
    "Hay starring Ada and Bess",
    "The End Shot in 3 frames. No wagon was harmed.",
  ] {
    expect becomes_true(30s, () => on_screen(tab) == card)
  }
}

// A new tab at scene 1. Hay is in its list with a star, from files that were put in its storage.
fn tab_with_stored_hay() -> BrowserTab {
  tab = open_tab("/?scene=1")
  for ending in ["@5", "-44"] { store_keepsake(tab, "Hay", ending) }
  tab
}

fn shelved_after_reload(tab: BrowserTab) -> List<Text> {
  tab.reload()
  shelved(tab)
}

test "renaming a scene to the title of its own copy leaves one entry, with the better film" {
  set_time_limit(120s)
  tab = tab_with_stored_hay()
  for (title, ending) in [("Corn", "@7"), ("Oats", "@9"), ("Oats", "-134")] {
    store_keepsake(tab, title, ending)
  }

  (title, place, expected) = each(
    ("Hay", 1, "Hay: ★ 2 frames, Corn: Not finished"),
    ("Oats", 3, "Corn: Not finished, Oats: ★ 2 frames"),
  )
  rename_entry(tab, title, place: place)
  tab.click("Close")
  expect shelved(tab).join(", ") == expected and shelved_after_reload(tab).join(", ") == expected
}

test "a renaming that can't be saved loses nothing, and is saved once there's room" {
  set_time_limit(120s)
  tab = tab_with_stored_hay()
  latest = each("Rye", "Hay")
  tab.set_storage_full(true)
  for title in ["Oats", latest] { rename_entry(tab, title) }
  expect tab.texts(css(".toast")).any(it => it.contains("couldn't be saved"))
  tab.click("Close")
  expect shelved(tab) == ["{latest}: ★ 2 frames"]
  expect shelved(open_tab("/")) == ["Hay: ★ 2 frames"]

  tab.set_storage_full(false)
  open_workshop(tab)
  tab.click("Play")
  expect shelved_after_reload(tab) == ["A Stranger Rolls In: Not finished", "{latest}: ★ 2 frames"]
}

test "removing a scene whose renaming wasn't saved doesn't bring its old title back" {
  tab = tab_with_stored_hay()
  tab.set_storage_full(true)
  rename_entry(tab, "Oats")
  tab.click("Close")
  remove_first(tab)
  expect shelved_after_reload(tab) == []
}

test "removing a new scene with the old title doesn't lose one whose renaming wasn't saved" {
  set_time_limit(120s)
  tab = tab_with_stored_hay()
  tab.set_storage_full(true)
  rename_entry(tab, "Oats")
  tab.click(css(".homemade .scene"))
  open_workshop(tab)
  tab.type("Title", "Hay")
  tab.click("Play")
  expect shelved(tab) == ["Hay: Not finished", "Oats: ★ 2 frames"]
  remove_first(tab)
  expect shelved_after_reload(tab) == ["Hay: ★ 2 frames"]
}

test "removing a new scene with the old title doesn't take the star that both earned" {
  set_time_limit(120s)
  (has_room_again, expected) = each((false, "Hay: ★ 2 frames"), (true, "Oats: ★ 2 frames"))
  tab = tab_playing_hay()
  shoot(tab, [4, 4])
  tab.set_storage_full(true)
  rename_entry(tab, "Oats")
  tab.click("Make a scene")
  tab.type("Title", "Hay")
  tab.click("Play")
  shoot(tab, [4, 4])
  tab.set_storage_full(not has_room_again)
  remove_first(tab)
  expect shelved(tab) == ["Oats: ★ 2 frames"]
  expect shelved_after_reload(tab) == [expected]
}

test "when two tabs ask for a title at once, the first to confirm renames the scene" {
  set_time_limit(120s)
  (first, second) = (tab_with_stored_hay(), open_tab("/"))
  for (tab, title) in [(first, "Oats"), (second, "Rye")] {
    tab.click("Scenes")
    tab.click("Rename Hay")
    tab.type("Title", title)
  }

  first.press("enter")
  expect dialog_count(second) == 1 and second.texts(css(".homemade .title")) == ["Oats"]
  expect shelved_after_reload(second) == ["Oats: ★ 2 frames"]
}

test "two tabs that give two copies each other's titles, unknown to each other, keep the film" {
  set_time_limit(120s)
  (first, second) = (tab_with_stored_hay(), open_tab("/?scene=1"))
  for ending in ["@9", "-44"] { store_keepsake(first, "Oats", ending) }
  second.reload()
  for (tab, title, place) in [(first, "Oats", 2), (second, "Hay", 1)] {
    tab.set_storage_full(true)
    rename_entry(tab, title, place: place)
  }

  for tab in [first, second] {
    tab.set_storage_full(false)
    tab.click("Make a scene")
  }

  for tab in [first, second] { tab.click("Play") }
  expect shelved_after_reload(first).has("Hay: ★ 2 frames")
}
