import test_tabs { becomes_true, css, open_tab, wait }
import ../helpers/page { has_dialog, needs, on_screen, shoot }
import ../helpers/pixels {
  Canvas, Framing, Hub, color_over, is_pale_wood, is_red, spokes_round, wagon_hub,
}

with test_tabs

test "the movie is offered once the last wagon has parked, and plays to its end" {
  set_time_limit(120s)
  tab = open_tab("/?scene=2")
  tab.click("Gap 8")
  tab.click("Shoot at gap 8")
  expect not tab.is_visible("Watch the movie")
  wait(2s)
  expect tab.is_focused("Watch the movie")
  tab.click("Watch the movie")
  var seen = List<Text>()
  for _ in 0..28 {
    wait(500ms)
    if not seen.has(on_screen(tab)) { seen.push(on_screen(tab)) }
  }

  expect seen == [
    "The countdown",
    "The Wrong Way starring Ada and Bess",
    "The wagons wait",
    "The wagons roll, at gap 8",
    "“Giddy up!” said Bess, and went backward.",
    "The wagons are parked",
    "The End Shot in 1 frame. No wagon was harmed.",
  ]
  tab.click("Play again")
  expect on_screen(tab) == "The countdown"
}

test "the movie can be left partway through, or for the next scene" {
  tab = open_tab("/?scene=1&film=43")
  tab.click("Watch the movie")
  wait(2s)
  tab.press("escape")
  expect not has_dialog(tab) and needs(tab) == ["Ada is parked"]
  tab.click("Watch the movie")
  expect on_screen(tab) == "The countdown"
  tab.click(css("dialog button", text: "Next scene"))
  expect not has_dialog(tab) and needs(tab) == ["Ada needs +4", "Bess needs −6"]
  tab.back()
  expect needs(tab) == ["Ada is parked"]
}

test "an unfinished film has no movie" {
  tab = open_tab("/?scene=1&film=44")
  shoot(tab, [1])
  expect not tab.is_visible("Watch the movie")
}

test "a copied link shows a friend the same film" {
  tab = open_tab("/?scene=3")
  shoot(tab, [5, 8])
  tab.click("Watch the movie")
  tab.click("Copy link")
  link = tab.copied() else panic("nothing was copied")
  expect link.starts_with("http") and link.ends_with("/?scene=3&film=58")
  expect tab.has_text(css(".toast"), "Copied.")
  friend = open_tab("/?scene=3&film=58", browser: "friend")
  expect friend.is_visible("Watch the movie")
}

test "a copied link names its scene, even if the address that opened it didn't" {
  // Without one, a friend would get whichever scene they had yet to finish.
  tab = open_tab("/")
  shoot(tab, [4, 3])
  tab.click("Watch the movie")
  tab.click("Copy link")
  expect tab.copied()?.ends_with("/?scene=1&film=43") == true
}

test "a double click neither stops the movie nor shoots a frame of the next scene" {
  tab = open_tab("/?scene=1&film=43")
  tab.resize(1900, 700)
  tab.double_click("Watch the movie")
  expect on_screen(tab) == "The countdown"
  tab.click("Close")
  tab.double_click("Next scene")
  expect tab.address() == "/?scene=2"
}

test "the movie opens on the wagon at its start, and closes on it at its mark" {
  set_time_limit(120s)
  tab = open_tab("/?scene=1&film=43")
  tab.set_reduced_motion(true)
  tab.click("Watch the movie")
  wait(4400ms)
  expect is_red(color_over(tab, css("#screen"), 0.8, 5.0, up: 0.78))

  // The camera cuts closer for the first roll, which starts in the top left corner.
  wait(200ms)
  expect on_screen(tab) == "The wagons roll, at gap 4"
  expect is_red(Canvas(tab, css("#screen")).color_at(158.0, 50.0))
  expect becomes_true(10s, () => on_screen(tab) == "The wagons are parked")
  expect is_red(color_over(tab, css("#screen"), 7.8, 5.0, up: 0.78))
  expect not is_red(color_over(tab, css("#screen"), 0.8, 5.0, up: 0.78))
}

// The spokes of a wheel that's standing at a fence, in each picture of the movie's first roll.
fn first_roll(link: Str, close: Framing, hub: Hub) -> List<List<Int>> {
  tab = open_tab(link)
  tab.set_reduced_motion(true)

  // The movie slows down for a slow screen, so each of these frames has the next picture.
  tab.set_frame_rate(4)
  tab.click("Watch the movie")
  expect becomes_true(30s, () => on_screen(tab).starts_with("The wagons roll"))
  clip = on_screen(tab)
  var pictures = List<List<Int>>()
  while on_screen(tab) == clip {
    pictures.push(spokes_round(tab, css("#screen"), close, hub, is_pale_wood))
    wait(250ms)
  }

  pictures
}

fn turned(spokes: [Int], steps: Int) -> List<Int> {
  spokes.map(step => (step + steps).floor_mod(60)).sorted()
}

test "from each picture of the movie to the next, a wheel that turns 9 steps seems to go 6 back" {
  set_time_limit(120s)

  // The fence keeps Bess at place 0. The camera frames her and Ada, in a view 10.6 units wide.
  close = Framing { across: 9.0, down: 1.61, zoom: 800.0 / 10.6 }
  pictures = first_roll("/?scene=4&film=96", close, wagon_hub(5.0, 0.0, :north))
  expect pictures.size == 16 and pictures[0].size == 4
  for i in 1..pictures.size { expect pictures[i] == turned(pictures[i - 1], -6) }
}

test "a wheel in the movie turns by its own speed, and not by another wagon's" {
  set_time_limit(120s)

  // At gap 2, Bess's five spokes turn 14 steps, which looks like 2. Ada's turn 12.
  close = Framing { across: 10.0, down: -2.59, zoom: 800.0 / 12.6 }
  pictures = first_roll("/?scene=i115&film=236", close, wagon_hub(5.0, 10.0, :north))
  expect pictures.size == 19 and pictures[0].size == 5
  for i in 1..pictures.size { expect pictures[i] == turned(pictures[i - 1], 2) }
}
