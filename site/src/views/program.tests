import test_tabs { BrowserTab, css, open_blank_tab, open_tab, wait }
import ../helpers/page { has_dialog, heading, needs, on_screen, play_homemade, shoot, status }

with test_tabs

fn records(tab: BrowserTab) -> List<Text> {
  tab.click("Scenes")
  found = tab.texts(css(".tally")) + tab.texts(css(".record"))[..3]
  tab.click("Close")
  found
}

test "the best film of each scene is kept, and the next visit goes on from there" {
  set_time_limit(120s)
  tab = open_tab("/")
  shoot(tab, [4, 2, 1])
  tab.click("Next scene")
  shoot(tab, [8])
  expect records(tab)
    == ["2 of 12 finished, 1 in the fewest frames", "✓ 3 frames", "★ 1 frame", "Not finished"]

  tab.visit("/")
  expect heading(tab) == "Scene 3 Of Two Minds"
  tab.click("Scenes")
  tab.click(css(".title", text: "1. A Stranger Rolls In"))
  expect needs(tab) == ["Ada needs +7"]
  shoot(tab, [3, 4])
  expect records(tab)
    == ["2 of 12 finished, 2 in the fewest frames", "★ 2 frames", "★ 1 frame", "Not finished"]
}

test "going back to the current scene from the list keeps its film" {
  tab = open_tab("/?scene=12&film=158")
  tab.click("Scenes")
  tab.press("enter")
  expect not has_dialog(tab) and tab.address() == "/?scene=12&film=158"
}

test "opening a friend's finished film earns nothing" {
  tab = open_tab("/?scene=1&film=43")
  expect records(tab)[0] == "0 of 12 finished, 0 in the fewest frames"
  tab.click("Scenes")
  expect tab.is_disabled("Watch all my scenes")
}

test "two tabs don't erase each other's scenes, and the scenes play as one movie" {
  set_time_limit(120s)
  (first, second) = (open_tab("/?scene=2"), open_tab("/?scene=1&film=4"))
  shoot(first, [8])
  shoot(second, [3])
  expect records(first)[0] == "2 of 12 finished, 2 in the fewest frames"
  first.click("Scenes")
  first.click("Watch all my scenes")
  wait(2s)
  expect on_screen(first) == "A Stranger Rolls In starring Ada"
}

test "films from an earlier visit outlast a retake, a longer film and a reload" {
  saved = `{"films":[[1,"43"],[3,"58"]]}`
  tab = open_tab("/?scene=1&film=43")
  tab.store(:local, "archive", saved)
  tab.click("Retake")
  shoot(tab, [4, 2, 1])
  tab.reload()
  expect records(tab)
    == ["2 of 12 finished, 2 in the fewest frames", "★ 2 frames", "Not finished", "★ 2 frames"]
  expect tab.stored(:local, "archive") == saved
}

test "a tab that hasn't yet heard of another's films doesn't save over them" {
  tab = open_tab("/?scene=1&film=42")
  tab.store(:local, "archive", `{"films":[[1,"43"]]}`, is_heard: false)
  shoot(tab, [1])
  expect tab.stored(:local, "archive") == `{"films":[[1,"43"]]}`

  tab.visit("/?scene=2")
  tab.store(:local, "archive", `{"films":[[1,"43"],[3,"58"]]}`, is_heard: false)
  shoot(tab, [8])
  expect tab.stored(:local, "archive") == `{"films":[[1,"43"],[3,"58"],[2,"8"]]}`
}

test "two tabs that finish scenes at the same moment both keep their films" {
  set_time_limit(120s)
  (first, second) = (open_tab("/?scene=2"), open_tab("/?scene=1&film=4"))
  shoot(first, [8])

  // The second tab saves before the first one's text has reached it.
  second.store(:local, "archive", none)
  shoot(second, [3])
  first.reload()
  expect records(first)[0] == "2 of 12 finished, 2 in the fewest frames"
}

test "one damaged entry in the saved text loses no film" {
  tab = open_tab("/?scene=1&film=4")
  shoot(tab, [3])
  tab.store(:local, "archive", `{"films":[[1,"43"],[2,8]]}`)
  tab.reload()
  expect records(tab)[0] == "1 of 12 finished, 1 in the fewest frames"
}

test "finishing a scene makes the films that an earlier version saved safe too" {
  tab = open_tab("/?scene=2")
  tab.store(:local, "archive", `{"films":[[1,"43"],[3,"58"]]}`)
  shoot(tab, [8])
  tab.store(:local, "archive", none)
  tab.reload()
  expect records(tab)[1..].join(", ") == "★ 2 frames, ★ 1 frame, ★ 2 frames"
  tab.visit("/")
  expect heading(tab) == "Scene 4 End of the Road"
}

// A crash, or another tab's save, can undo the latest write.
type Mishap = undone | removed | cut_short | overwritten

test "whatever befalls the saved text after each save, the shortest films so far are kept" {
  set_time_limit(120s)
  mishap: Mishap = each(:undone, :removed, :cut_short, :overwritten)
  tab = open_blank_tab()
  for (link, last_gap, best) in [
    ("/?scene=1&film=42", 1, "✓ 3 frames, Not finished"),
    ("/?scene=2&film=5", 8, "✓ 3 frames, ✓ 2 frames"),
    ("/?scene=1&film=3", 4, "★ 2 frames, ✓ 2 frames"),
    ("/?scene=1&film=12", 4, "★ 2 frames, ✓ 2 frames"),
  ] {
    tab.visit(link)
    before = tab.stored(:local, "archive")
    shoot(tab, [last_gap])
    tab.store(:local, "archive", match mishap {
      :undone => before
      :removed => none
      :cut_short => tab.stored(:local, "archive").map(text => Text(text.first_bytes(text.size - 2)))
      :overwritten => `{"films":[[3,"58"]]}`
    })

    tab.reload()
    expect records(tab)[1..3].join(", ") == best
  }
}

test "the game can be played when nothing can be saved" {
  tab = open_tab("/?scene=2")
  tab.set_storage_full(true)
  shoot(tab, [8])
  expect needs(tab) == ["Ada is parked", "Bess is parked"]
}

test "an improvised scene survives a reload, can be finished, and isn't counted among the twelve" {
  set_time_limit(120s)
  tab = open_tab("/")
  tab.click("Scenes")
  tab.click("Improvise a scene")
  expect tab.address().starts_with("/?scene=i")
  before = needs(tab)
  tab.reload()
  expect needs(tab) == before
  tab.set_frame_rate(4)
  while tab.is_enabled("Hint") {
    tab.click("Hint")
    tab.click(css(".camera .primary"))
    wait(3s)
  }

  expect tab.is_visible("Watch the movie")
  expect records(tab)[0] == "0 of 12 finished, 0 in the fewest frames"
}

test "after all twelve come the improvisations, and a bare address or a homemade scene leads to 1" {
  set_time_limit(120s)
  tab = open_tab("/?scene=1")
  for film in ["43", "8", "58", "96", "32", "38", "18", "939", "277", "54", "168", "1583"] {
    shoot(tab, film.bytes.map(digit => Int(digit - '0')))
    tab.click("Next scene")
  }

  expect heading(tab) == "Improvisation 1 Mix-Up at Flicker Ridge"
  expect records(tab)[0] == "12 of 12 finished, 12 in the fewest frames"
  tab.visit("/")
  expect heading(tab) == "Scene 1 A Stranger Rolls In"

  play_homemade(tab, "Hay")
  shoot(tab, [4, 4])
  tab.click("Next scene")
  expect heading(tab) == "Scene 1 A Stranger Rolls In"
  expect status(tab) == "3 frames left."
}
