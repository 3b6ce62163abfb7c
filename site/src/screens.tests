// How the page fits a screen that's wider than it's tall.
import test_tabs { BoundingBox, BrowserTab, css, open_blank_tab, open_tab, wait }
import ./helpers/page { status }
import ./rules/archive { scene_numbers }
import ./rules/design { Design }
import ./rules/layout { Layout }
import ./rules/scenes { scenes }

with test_tabs

const phones = [(844, 390), (844, 320), (667, 375)]

// What a player has to see in order to shoot.
const shooting = "#town, .need, .gap, .camera .primary"

// A touch screen has larger buttons.
fn open_phone(address: Str) -> BrowserTab {
  tab = open_blank_tab()
  tab.add_touch_screen()
  tab.visit(address)
  tab
}

fn out_of_sight(tab: BrowserTab, parts: Str, width: Int, height: Int) -> List<BoundingBox> {
  tab.bounding_boxes(css(parts)).filter(box => {
    box.x < 0.0 or box.y < 0.0 or box.x + box.width > F64(width) or box.y + box.height > F64(height)
  })
}

// Scrolls until the highest of them is at the top of the screen.
fn scroll_to_shoot(tab: BrowserTab) {
  top = tab.bounding_boxes(css(shooting)).map(box => box.y).min() else panic("there's no town")
  tab.scroll_by(css("html"), 0.0, top.floor())
}

fn expect_movie_fits(tab: BrowserTab, width: Int, height: Int) {
  picture = tab.bounding_box(css("#screen"))
  expect (picture.x + picture.width / 2.0 - F64(width) / 2.0).abs() <= 2.0
  expect out_of_sight(tab, "#screen, .lobby button", width, height) == []
}

test "on a phone on its side, the town is in sight with the chart and Shoot, and as wagons roll" {
  set_time_limit(120s)
  (width, height) = phones[each(0..phones.size)]
  tab = open_phone("/?scene=12&film=158")
  tab.resize(width, height)
  tab.set_frame_rate(4)
  tab.click("Gap 3")
  scroll_to_shoot(tab)
  expect out_of_sight(tab, shooting, width, height) == []
  expect tab.bounding_box(css("#town")).width >= 300.0
  expect not tab.overflows_horizontally(css("html"))

  tab.click("Shoot at gap 3")
  for _ in 0..12 {
    wait(250ms)
    expect out_of_sight(tab, "#town", width, height) == []
  }

  expect status(tab) == "All parked in 4 frames, the fewest possible!"
}

test "on a phone on its side, the movie is centered, and in sight with its buttons" {
  (width, height) = phones[each(0..phones.size)]
  tab = open_phone("/?scene=1&film=43")
  tab.resize(width, height)
  tab.click("Watch the movie")
  expect_movie_fits(tab, width, height)
}

// The layout changes at some of these sizes, or just above them.
fn wide_screens() -> List<(Int, Int)> {
  [667, 740, 896, 897, 960, 1280, 2560].flat_map(width => {
    [320, 390, 448, 449, 544, 666, 895].filter(height => height < width).map(it => (width, it))
  })
}

test "on any wide screen, all that's needed to shoot fits in sight" {
  set_time_limit(120s)
  wordiest = scene_numbers().max_by(it => scenes[it - 1].tip.size) else panic("there are no scenes")
  widest = Design { title: "W".repeat(40), layout: Layout.copying(scenes[11]) }
  tab = open_phone("/?scene={each("12", "{wordiest}", widest.code())}")
  for (width, height) in wide_screens() {
    tab.resize(width, height)
    scroll_to_shoot(tab)
    expect out_of_sight(tab, shooting, width, height) == []
    expect tab.bounding_box(css("#town")).width >= 300.0
    for part in ["html", ".camera", ".needs", ".wheels", ".strip"] {
      expect not tab.overflows_horizontally(css(part))
    }
  }
}

test "on any wide screen, the movie is centered, and in sight with its buttons" {
  set_time_limit(120s)
  tab = open_phone("/?scene=1&film=43")
  tab.click("Watch the movie")
  for (width, height) in wide_screens() {
    tab.resize(width, height)
    expect_movie_fits(tab, width, height)
  }
}

test "an upright phone has the chart under the town, and a laptop has it beside the heading" {
  tab = open_tab("/?scene=12&film=158")
  expect tab.bounding_box(css("#town")).width.round() == 784.0
  expect tab.bounding_box(css(".camera")).y == tab.bounding_box(css("hgroup")).y
  tab.resize(375, 667)
  town = tab.bounding_box(css("#town"))
  expect town.width == 359.0 and tab.bounding_box(css(".camera")).y > town.y + town.height
}
