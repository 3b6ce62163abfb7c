import test_tabs { BrowserTab, TestColor, css, open_blank_tab, open_tab, wait }
import ../helpers/page { needs, shoot }
import ../helpers/pixels {
  Canvas, Framing, Hub, color_over, is_blue, is_pale_wood, is_red, spokes_round, wagon_hub,
  whole_town_square,
}

with test_tabs

const gold = TestColor { r: 255, g: 210, b: 63, a: 255 }

// What's drawn at the top of the bonnet, at each place on Ada's street: A for her, a for her
// ghost, and a dot for anything else.
fn adas_street(tab: BrowserTab) -> Text {
  List
    .filled_by(11, place => {
      color = color_over(tab, css("#town"), F64(place) - 0.2, 5.0, 0.74)
      is_ghostly = color.r > 240 and color.r - color.g > 25 and color.b > 200
      if is_red(color) { "A" } else if is_ghostly { "a" } else { "." }
    })
    .join("")
}

test "the ghost stands where the wagon goes, and the wagon goes there" {
  tab = open_tab("/?scene=2")
  tab.click("Gap 2")
  expect adas_street(tab) == "a..A......."
  tab.click("Gap 4")
  expect adas_street(tab) == "...A.a....."
  shoot(tab, [4])
  tab.click("Gap 5")
  expect adas_street(tab) == ".....A....."
}

test "the ghost stops short where the wagon would be held up" {
  // Ada's wheels seem to turn 4 back from place 8, but she meets Bess at the crossing.
  tab = open_tab("/?scene=5")
  tab.click("Gap 2")
  expect adas_street(tab) == "......a.A.."
}

fn is_pale_blue(color: TestColor) -> Bool {
  color.b > 240 and color.b - color.r > 25 and color.r > 200
}

// The same for Bess, whose street runs north.
fn bess_street(tab: BrowserTab) -> Text {
  List
    .filled_by(11, place => {
      color = color_over(tab, css("#town"), 5.0, F64(place) + 0.1, 0.76)
      if is_pale_blue(color) { "b" } else if is_blue(color) { "B" } else { "." }
    })
    .join("")
}

test "a northbound ghost stops short at a fence, at a wagon and in a standoff, as its wagon does" {
  tab = open_blank_tab()
  for (link, gap, before, after) in [
    // Bess's wheels seem to turn 6 forward from place 8.
    ("/?scene=2", 2, "........B.b", "..........B"),
    // They seem to turn 7 forward from place 0, but Ada gets to the crossing first.
    ("/?scene=4", 7, "B...b......", "....B......"),
    // They seem to turn 4 back from place 7, but she and Ada reach for the crossing together.
    ("/?scene=8", 9, "......bB...", "......B...."),
  ] {
    tab.visit(link)
    tab.click("Gap {gap}")
    expect bess_street(tab) == before
    shoot(tab, [gap])
    expect bess_street(tab).replace("b", ".") == after
  }
}

test "a double click shoots one frame" {
  tab = open_tab("/")
  tab.double_click("Shoot at gap 1")
  wait(3s)
  expect needs(tab) == ["Ada needs +6"]
}

test "a slow double click shoots one frame, even if the wagon has hardly any way to roll" {
  tab = open_tab("/")
  tab.click("Shoot at gap 1")
  wait(450ms)
  tab.click("Shoot at gap 1")
  wait(3s)
  expect needs(tab) == ["Ada needs +6"]
}

test "the marks, arrows and stop signs are where the rules put them" {
  // Ada's mark is at 7, and Bess's at 2. At gap 2, Ada rolls from 3 back into the fence.
  tab = open_tab("/?scene=2")
  town = css("#town")
  tab.click("Gap 2")
  expect is_red(color_over(tab, town, 7.0, 4.56)) and not is_red(color_over(tab, town, 8.0, 4.56))
  expect is_blue(color_over(tab, town, 5.44, 2.0)) and not is_blue(color_over(tab, town, 5.44, 3.0))
  expect is_red(color_over(tab, town, 1.5, 4.86)) and not is_red(color_over(tab, town, 4.5, 4.86))
  expect is_red(color_over(tab, town, 0.71, 4.76))
  expect is_red(color_over(tab, town, -0.56, 5.0, up: 0.3))

  // At gap 9 she gets to the same square, but that's all the way to her goal.
  tab.click("Gap 9")
  expect not is_red(color_over(tab, town, -0.56, 5.0, up: 0.3))
}

test "a northbound arrow and stop sign are where the wagon stops, and not at its goal" {
  // Bess sets out from 0 for 7, and stops at 4.
  tab = open_tab("/?scene=4")
  town = css("#town")
  tab.click("Gap 7")
  arrow = color_over(tab, town, 4.86, 2.0)
  expect is_blue(arrow) and color_over(tab, town, 4.86, 6.3) != arrow
  expect is_blue(color_over(tab, town, 5.0, 4.56, up: 0.3))
  expect not is_blue(color_over(tab, town, 5.0, 7.56, up: 0.3))

  // At gap 4 she gets to the same square, but that's all the way to her goal.
  tab.click("Gap 4")
  expect not is_blue(color_over(tab, town, 5.0, 4.56, up: 0.3))
}

test "a ghost on a square that another wagon has yet to leave is drawn small, in front of it" {
  // Ada is on the crossing. At gap 9 she leaves it, and Bess rolls onto it.
  tab = open_tab("/?scene=8&film=8")
  tab.click("Gap 5")
  expect not is_pale_blue(color_over(tab, css("#town"), 5.0, 5.06, up: 0.2))
  tab.click("Gap 9")
  expect is_pale_blue(color_over(tab, css("#town"), 5.0, 5.06, up: 0.2))
  expect is_red(color_over(tab, css("#town"), 4.8, 5.0, up: 0.74))
}

test "a wagon on the other street is drawn where it has rolled to" {
  tab = open_tab("/?scene=2")
  expect is_blue(color_over(tab, css("#town"), 5.0, 8.1, up: 0.8))
  shoot(tab, [1])
  expect not is_blue(color_over(tab, css("#town"), 5.0, 8.1, up: 0.8))
  expect is_blue(color_over(tab, css("#town"), 5.0, 10.1, up: 0.8))
}

test "a wagon rolls from its old place to its new one, and gets a star on its mark" {
  tab = open_tab("/?scene=1&film=4")
  has_star =
    [5, 8].map(place => color_over(tab, css("#town"), F64(place) - 0.12, 5.0, up: 1.06) == gold)
  expect has_star == [false, false]
  tab.click("Gap 3")
  tab.click("Shoot at gap 3")
  wait(50ms)
  expect adas_street(tab) == ".....A....."
  wait(1s)
  expect adas_street(tab) == "........A.."
  expect color_over(tab, css("#town"), 7.88, 5.0, up: 1.06) == gold
}

fn is_dark(color: TestColor) -> Bool { color.r + color.g + color.b < 500 }

fn ghost_spokes(tab: BrowserTab, hub: Hub) -> Int {
  spokes_round(tab, css("#town"), whole_town_square, hub, is_dark).size
}

test "each wagon is drawn with its own count of spokes, and so is its ghost" {
  set_time_limit(120s)
  tab = open_tab("/?scene=12")

  // At gap 7, no ghost stands in front of these wheels.
  tab.click("Gap 7")
  hubs = [
    wagon_hub(5.0, 3.0, :east),
    wagon_hub(8.0, 6.0, :east),
    wagon_hub(3.0, 0.0, :north),
    wagon_hub(6.0, 5.0, :north),
  ]
  found = hubs.map(hub => spokes_round(tab, css("#town"), whole_town_square, hub, is_pale_wood))
  expect found.map(steps => steps.size) == [10, 6, 5, 12]

  // At gap 8, Ada's ghost stands at 7 and Bess's at 4. At gap 2, Clem's stands at 2.
  tab.click("Gap 8")
  expect ghost_spokes(tab, Hub { x: 4.2, y: 5.76, up: 0.18, heading: :east }) == 6
  expect ghost_spokes(tab, Hub { x: 7.2, y: 2.76, up: 0.18, heading: :east }) == 10
  tab.click("Gap 2")
  expect ghost_spokes(tab, Hub { x: 3.24, y: 2.2, up: 0.18, heading: :north }) == 5
}

test "a wheel that turns 2 steps between frames has its spokes drawn 2 steps further on" {
  set_time_limit(120s)

  // Gap 2 rolls Clem from 0 to 2. Gap 6 is a tie for him, so he has no ghost in the way.
  tab = open_blank_tab()
  found = [("", 0.0), ("2", 2.0)].map(((film, place)) => {
    tab.visit("/?scene=12&film={film}")
    tab.click("Gap 6")
    hub = wagon_hub(3.0, place, :north)
    spokes_round(tab, css("#town"), whole_town_square, hub, is_pale_wood)
  })

  expect found == [[0, 12, 24, 36, 48], [2, 14, 26, 38, 50]]
}

// Whose paint is over each of these points of the town square, however light or dark it is.
fn paints(tab: BrowserTab, points: [(F64, F64)], up: F64) -> List<Text> {
  points.map(((x, y)) => {
    TestColor { r, g, b, .. } = color_over(tab, css("#town"), x, y, up, framing: whole_town_square)
    if r > g + 20 and (g - b).abs() < 20 { return "Ada" }
    if b > g + 10 and g > r + 10 { return "Bess" }
    if g > r + 15 and g > b + 10 { return "Clem" }
    if b > r and r > g + 10 { "Dot" } else { "nobody" }
  })
}

test "each of four wagons has its own color, and so have its ghost and its mark" {
  everyone: List<Text> = ["Ada", "Bess", "Clem", "Dot"]
  tab = open_tab("/?scene=12")
  tab.click("Gap 8")
  expect paints(tab, [(4.8, 3.0), (7.8, 6.0), (3.0, 0.1), (6.0, 5.1)], 0.76) == everyone
  tab.click("Gap 2")
  expect paints(tab, [(6.8, 3.0), (8.8, 6.0), (3.0, 2.1), (6.0, 3.1)], 0.76) == everyone
  tab.click("Gap 1")
  expect paints(tab, [(7.3, 2.7), (2.3, 5.7), (3.3, 4.7), (6.3, 7.7)], 0.0) == everyone
}

test "a wagon gets a star on its own mark, and nowhere else" {
  tab = open_blank_tab()
  for (film, squares, stars) in [
    ("158", [(6.88, 3.0), (0.88, 6.0), (3.0, 1.88), (6.0, 5.88)], [true, false, false, false]),
    ("1583", [(6.88, 3.0), (1.88, 6.0), (3.0, 4.88), (6.0, 7.88)], [true, true, true, true]),
  ] {
    tab.visit("/?scene=12&film={film}")
    colors =
      squares.map(((x, y)) => color_over(tab, css("#town"), x, y, 1.06, framing: whole_town_square))
    expect colors.map(color => color == gold) == stars
  }
}

// Whether there's a disc round this point with nothing on it but a dark letter on a pale ground.
fn has_badge(
  tab: BrowserTab,
  framing: Framing,
  x: F64,
  y: F64,
  is_its_tint: fn(TestColor) -> Bool,
) -> Bool {
  town = Canvas(tab, css("#town"))
  (across, down) = framing.locate(x, y, 0.0)
  colors = List.filled_by(49, i => {
    step = 0.05 * framing.zoom
    (right, below) = (F64(i % 7 - 3) * step, F64(i / 7 - 3) * step)
    town.color_at(across + right, down + below)
  })

  colors.all(is_its_tint) and 8 <= colors.count(is_dark) <= 30
}

test "the letter of a mark can be read behind a ghost" {
  tab = open_tab("/?scene=12")
  tab.click("Gap 5")
  expect has_badge(tab, whole_town_square, 2.19, 6.19, it => it.b > it.g > it.r)
}

test "the letter of a mark can be read though another wagon stands on it" {
  // With its margins, this picture is 10.28 units high. The badge is at the square's near corner.
  framing = Framing { across: 10.5, down: -0.42, zoom: 500.0 / 10.28 }
  tab = open_tab("/?scene=11&film=1")
  expect has_badge(tab, framing, 4.43, 4.57, it => it.r > it.g + 10 and (it.g - it.b).abs() < 20)
}

// Whether any of a mark's letter is on the ground, in the half of it that's away from the badge.
fn has_ground_letter(tab: BrowserTab, x: F64, y: F64) -> Bool {
  town = Canvas(tab, css("#town"))
  (across, down) = whole_town_square.locate(x, y, 0.0)
  step = 0.04 * whole_town_square.zoom
  List
    .filled_by(15, i => (F64(-(i % 5)) * step, F64(-(i / 5)) * step))
    .any(((right, below)) => { is_dark(town.color_at(across + right, down + below)) })
}

test "a mark that has a badge has no letter on the ground, and the others keep theirs" {
  tab = open_tab("/?scene=12")
  ada_bess_dot = [(7.0, 3.0), (2.0, 6.0), (6.0, 8.0)]
  expect ada_bess_dot.all(((x, y)) => has_ground_letter(tab, x, y))
  tab.click("Gap 5")
  expect ada_bess_dot.map(((x, y)) => has_ground_letter(tab, x, y)) == [true, false, true]
}
