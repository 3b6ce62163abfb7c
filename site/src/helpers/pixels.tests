// For reading what a canvas shows. The geometry is worked out here, and not taken from paint/.
import math { tau }
import test_tabs { BrowserTab, TestColor }
import ../rules/town { Heading }

// A canvas, measured in its picture's own units, whatever size it's shown at.
pub data Canvas { tab: BrowserTab, target: Text, scale: F64 }

pub fn Canvas.new(tab: BrowserTab, target: Str, width: F64 = 800.0) -> Canvas {
  Canvas { tab, target, scale: tab.bounding_box(target).width / width }
}

pub fn Canvas.color_at(self, across: F64, down: F64) -> TestColor {
  @tab.color_at(@target, across * @scale, down * @scale)
}

pub fn Canvas.touch(self, across: F64, down: F64) {
  @tab.finger_down(@target, across * @scale, down * @scale)
  @tab.finger_up()
}

// The middle of a picture, as x + y and (x - y) * 0.56, and the size at which it shows a square.
pub data Framing { across: F64, down: F64, zoom: F64 }

// Its streets meet at (5, 5), and with its margins it's 13.8 units wide, which fills the picture's
// 800.
pub const whole_crossroads = Framing { across: 10.0, down: -0.7, zoom: 800.0 / 13.8 }

// This is 15.8 units wide.
pub const whole_town_square = Framing { across: 9.0, down: -0.7, zoom: 800.0 / 15.8 }

// The color above a point of the map.
pub fn color_over(
  tab: BrowserTab,
  target: Str,
  x: F64,
  y: F64,
  up: F64 = 0.0,
  framing: Framing = whole_crossroads,
) -> TestColor {
  (across, down) = framing.locate(x, y, up)
  Canvas(tab, target).color_at(across, down)
}

pub fn Framing.locate(self, x: F64, y: F64, up: F64) -> (F64, F64) {
  (400.0 + (x + y - @across) * @zoom, 250.0 + ((x - y) * 0.56 - up * 1.2 - @down) * @zoom)
}

// The middle of a wheel, and the way that it faces.
pub data Hub { x: F64, y: F64, up: F64, heading: Heading }

// The hub of the front wheel that faces the viewer, for a wagon on this square.
pub fn wagon_hub(x: F64, y: F64, heading: Heading) -> Hub {
  match heading {
    :east => Hub { x: x + 0.25, y: y - 0.26, up: 0.22, heading }
    :north => Hub { x: x + 0.26, y: y + 0.25, up: 0.22, heading }
  }
}

// The steps of the rim, clockwise from the top, at which a wheel in the town has spokes.
pub fn spokes_round(
  tab: BrowserTab,
  target: Str,
  framing: Framing,
  hub: Hub,
  is_spoke: fn(TestColor) -> Bool,
) -> List<Int> {
  canvas = Canvas(tab, target)
  spoke_steps(angle => {
    (ahead, up) = (0.125 * angle.sin(), hub.up + 0.125 * angle.cos())
    (across, down) = match hub.heading {
      :east => framing.locate(hub.x + ahead, hub.y, up)
      :north => framing.locate(hub.x, hub.y + ahead, up)
    }

    is_spoke(canvas.color_at(across, down))
  })
}

// Looks round a wheel at every half step, and finds the middle of each spoke that it crosses.
pub fn spoke_steps(is_spoke_at: fn(F64) -> Bool) -> List<Int> {
  seen = List.filled_by(120, half_step => is_spoke_at(tau * F64(half_step) / 120.0))
  var steps = List<Int>()
  for first in 0..120 {
    if not seen[first] or seen[(first + 119) % 120] { continue }
    var last = first
    while seen[(last + 1) % 120] { last += 1 }
    steps.push((first + last + 2) / 4 % 60)
  }

  steps.sorted()
}

pub fn is_pale_wood(color: TestColor) -> Bool {
  color.r > 240 and color.g > 205 and color.r - color.b > 80
}

pub fn is_red(color: TestColor) -> Bool { color.r - color.g > 110 }

pub fn is_blue(color: TestColor) -> Bool { color.b - color.r > 50 }
