import test_tabs { BrowserTab, TestColor, css, open_tab, wait }
import ../helpers { needs, shoot }

with test_tabs

// The color above a square of the crossroads, whose streets meet at (5, 5). With its margins that
// map is 7.9 units high, and fills the 500 of the picture's height.
fn color_over(tab: BrowserTab, x: F64, y: F64, up: F64) -> TestColor {
  scale = tab.bounding_box(css("#town")).width / 800.0
  zoom = 500.0 / 7.9
  across = 400.0 + (x + y - 10.0) * zoom
  down = 250.0 + ((x - y) * 0.56 - up * 1.2 + 0.35) * zoom
  tab.color_at(css("#town"), across * scale, down * scale)
}

// What's drawn at the top of the bonnet, at each place on Ada's street: A for her, a for her
// ghost, and a dot for anything else.
fn adas_street(tab: BrowserTab) -> Text {
  List
    .filled_by(11, place => {
      color = color_over(tab, F64(place) - 0.2, 5.0, 0.74)
      is_ghostly = color.r > 240 and color.r - color.g > 25 and color.b > 200
      if color.r - color.g > 110 { "A" } else if is_ghostly { "a" } else { "." }
    })
    .join("")
}

test "the ghost stands where the wagon goes, and the wagon goes there" {
  tab = open_tab("/?scene=2")
  tab.click("Gap 2")
  expect adas_street(tab) == "a..A......."
  tab.click("Gap 4")
  expect adas_street(tab) == "...A.a....."
  shoot(tab, [4])
  tab.click("Gap 5")
  expect adas_street(tab) == ".....A....."
}

test "the ghost stops short where the wagon would be held up" {
  // Ada's wheels seem to turn 4 back from place 8, but she meets Bess at the crossing.
  tab = open_tab("/?scene=5")
  tab.click("Gap 2")
  expect adas_street(tab) == "......a.A.."
}

test "a double click shoots one frame" {
  tab = open_tab("/")
  tab.double_click("Shoot at gap 1")
  wait(3s)
  expect needs(tab) == ["Ada needs +6"]
}
