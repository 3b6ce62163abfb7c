import codec
import math { tau }
import random
import test_tabs { BrowserTab, TestColor, css, role, wait }
import ./rules/film { Film }
import ./rules/layout { Layout, TownMap }
import ./rules/scene { Wagon }
import ./rules/town { Heading }
import ./rules/wheel { Spokes, Wheel, all_gaps }

// Tries every film of up to this many more frames, without the solver.
pub fn can_finish_within(film: Film, frames: Int) -> Bool {
  if film.is_finished() { return true }
  frames > 0 and all_gaps().any(gap => {
    var longer = copy film
    longer.shoot(gap) and can_finish_within(longer, frames - 1)
  })
}

// Any layout that the workshop allows, whether or not it's playable.
pub fn random_layout(seed: Int) -> Layout {
  var dice = random.new(seed)
  map = TownMap.all[dice.below(TownMap.all.size)]
  spoke_counts: List<Spokes> = [4, 5, 6, 10, 12]
  var wagons = List<Wagon>()
  for _ in 0..=dice.below(4) {
    street = map.streets[dice.below(map.streets.size)]
    squares = street.last - street.first + 1
    wagons.push(Wagon {
      wheel: Wheel { spokes: spoke_counts[dice.below(5)], speed: 1 + dice.below(9) },
      street,
      start: street.first + dice.below(squares),
      mark: street.first + dice.below(squares),
    })
  }

  Layout.checked(map, wagons) else panic("the layout is off its map")
}

// The code of scene 2 with Bess's mark a square further forward. Gaps 4 and 4 finish it at par.
pub fn homemade_code(title: Str) -> Text { "h000200060303070104030803{codec.hex(title)}z" }

// Shoots a frame at each of these gaps, and lets the wagons come to rest after each. The frame rate
// is lowered meanwhile, since painting the town is most of what a test costs.
pub fn shoot(tab: BrowserTab, gaps: [Int]) {
  tab.set_frame_rate(4)
  for gap in gaps {
    tab.click("Gap {gap}")
    tab.click("Shoot at gap {gap}")
    wait(3s)
  }

  tab.set_frame_rate(60)
}

pub fn open_workshop(tab: BrowserTab) {
  tab.click("Scenes")
  tab.click("Make a scene")
}

// Moves a wagon's "Start" or "Mark" by the keyboard, forward or else back.
pub fn nudge(tab: BrowserTab, wagon: Str, piece: Str, squares: Int) {
  tab.click(role(:tab, wagon))
  for _ in 0..squares.abs() {
    tab.press_in(piece, if squares > 0 { "right" } else { "left" })
  }
}

// Each homemade scene's title and best film.
pub fn shelved(tab: BrowserTab) -> List<Text> {
  tab.click("Scenes")
  (titles, records) = (tab.texts(css(".homemade .title")), tab.texts(css(".homemade .record")))
  tab.click("Close")
  List.filled_by(titles.size, i => "{titles[i]}: {records[i]}")
}

// Gaps 4 and 4 finish it at par, and 1, 3 and 4 with the spare frame.
pub fn make_and_play(tab: BrowserTab, title: Str) {
  tab.visit("/?scene=2")
  open_workshop(tab)
  nudge(tab, "Bess", "Mark", 1)
  tab.type("Title", title)
  tab.click("Play")
}

// Gives a title to the entry at this place in the list, and leaves Scenes open.
pub fn rename_entry(tab: BrowserTab, title: Str, place: Int = 1) {
  if tab.count(css("dialog")) == 0 { tab.click("Scenes") }
  tab.click(css(".homemade li:nth-child({place}) .rename"))
  tab.type("Title", title)
  tab.press("enter")
}

pub fn ruling(tab: BrowserTab) -> Text { tab.texts(css(".verdict p")).join("") }

pub fn needs(tab: BrowserTab) -> List<Text> { tab.texts(css(".need")) }

pub fn status(tab: BrowserTab) -> Text { tab.texts(css(".cuts p")).join("") }

pub fn strip(tab: BrowserTab) -> List<Text> { tab.texts(css(".strip li")) }

// The middle of a picture, as x + y and (x - y) * 0.56, and the size at which it shows a square.
pub data Framing { across: F64, down: F64, zoom: F64 }

// Its streets meet at (5, 5), and with its margins it's 13.8 units wide, which fills the picture's
// 800.
pub const whole_crossroads = Framing { across: 10.0, down: -0.7, zoom: 800.0 / 13.8 }

// This is 15.8 units wide.
pub const whole_town_square = Framing { across: 9.0, down: -0.7, zoom: 800.0 / 15.8 }

// The color above a point of the map.
pub fn color_over(
  tab: BrowserTab,
  canvas: Str,
  x: F64,
  y: F64,
  up: F64 = 0.0,
  framing: Framing = whole_crossroads,
) -> TestColor {
  scale = tab.bounding_box(canvas).width / 800.0
  (across, down) = framing.locate(x, y, up)
  tab.color_at(canvas, across * scale, down * scale)
}

pub fn Framing.locate(self, x: F64, y: F64, up: F64) -> (F64, F64) {
  (400.0 + (x + y - @across) * @zoom, 250.0 + ((x - y) * 0.56 - up * 1.2 - @down) * @zoom)
}

// The middle of a wheel, and the way that it faces.
pub data Hub { x: F64, y: F64, up: F64, heading: Heading }

// The hub of the front wheel that faces the viewer, for a wagon on this square.
pub fn wagon_hub(x: F64, y: F64, heading: Heading) -> Hub {
  match heading {
    :east => Hub { x: x + 0.25, y: y - 0.26, up: 0.22, heading }
    :north => Hub { x: x + 0.26, y: y + 0.25, up: 0.22, heading }
  }
}

// The steps of the rim, clockwise from the top, at which a wheel in the town has spokes.
pub fn spokes_round(
  tab: BrowserTab,
  canvas: Str,
  framing: Framing,
  hub: Hub,
  is_spoke: fn(TestColor) -> Bool,
) -> List<Int> {
  scale = tab.bounding_box(canvas).width / 800.0
  spoke_steps(angle => {
    (ahead, up) = (0.125 * angle.sin(), hub.up + 0.125 * angle.cos())
    (across, down) = match hub.heading {
      :east => framing.locate(hub.x + ahead, hub.y, up)
      :north => framing.locate(hub.x, hub.y + ahead, up)
    }

    is_spoke(tab.color_at(canvas, across * scale, down * scale))
  })
}

// Looks round a wheel at every half step, and finds the middle of each spoke that it crosses.
pub fn spoke_steps(is_spoke_at: fn(F64) -> Bool) -> List<Int> {
  seen = List.filled_by(120, half_step => is_spoke_at(tau * F64(half_step) / 120.0))
  var steps = List<Int>()
  for first in 0..120 {
    if not seen[first] or seen[(first + 119) % 120] { continue }
    var last = first
    while seen[(last + 1) % 120] { last += 1 }
    steps.push((first + last + 2) / 4 % 60)
  }

  steps.sorted()
}

pub fn is_pale_wood(color: TestColor) -> Bool {
  color.r > 240 and color.g > 205 and color.r - color.b > 80
}

pub fn is_red(color: TestColor) -> Bool { color.r - color.g > 110 }

pub fn is_blue(color: TestColor) -> Bool { color.b - color.r > 50 }
