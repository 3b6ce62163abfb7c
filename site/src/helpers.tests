import test_tabs { BrowserTab, TestColor, css, wait }

// Shoots a frame at each of these gaps, and lets the wagons come to rest after each. The frame rate
// is lowered meanwhile, since painting the town is most of what a test costs.
pub fn shoot(tab: BrowserTab, gaps: [Int]) {
  tab.set_frame_rate(4)
  for gap in gaps {
    tab.click("Gap {gap}")
    tab.click("Shoot at gap {gap}")
    wait(3s)
  }

  tab.set_frame_rate(60)
}

pub fn needs(tab: BrowserTab) -> List<Text> { tab.texts(css(".need")) }

// The middle of a picture, as x + y and (x - y) * 0.56, and the size at which it shows a square.
pub data Framing { across: F64, down: F64, zoom: F64 }

// Its streets meet at (5, 5), and with its margins it's 7.9 units high, which fills the 500 of the
// picture's height.
const whole_crossroads = Framing { across: 10.0, down: -0.35, zoom: 500.0 / 7.9 }

// This is 14.6 units wide, which fills the picture's 800.
pub const whole_town_square = Framing { across: 9.0, down: -0.35, zoom: 800.0 / 14.6 }

// The color above a point of the map.
pub fn color_over(
  tab: BrowserTab,
  canvas: Str,
  x: F64,
  y: F64,
  up: F64 = 0.0,
  framing: Framing = whole_crossroads,
) -> TestColor {
  scale = tab.bounding_box(canvas).width / 800.0
  across = 400.0 + (x + y - framing.across) * framing.zoom
  down = 250.0 + ((x - y) * 0.56 - up * 1.2 - framing.down) * framing.zoom
  tab.color_at(canvas, across * scale, down * scale)
}

pub fn is_red(color: TestColor) -> Bool { color.r - color.g > 110 }

pub fn is_blue(color: TestColor) -> Bool { color.b - color.r > 50 }
