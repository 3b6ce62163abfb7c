// How the page fits screens of every size: upright ones first, and then wide ones.
import test_tabs { BoundingBox, BrowserTab, becomes_true, css, open_blank_tab, open_tab, wait }
import ./helpers/models { homemade_code }
import ./helpers/page {
  dialog_count, on_screen, play_homemade, rename_entry, shoot, status, store_keepsake,
}
import ./helpers/pixels { Canvas }
import ./rules/archive { scene_numbers }
import ./rules/design { Design }
import ./rules/layout { Layout }
import ./rules/scenes { scenes }

with test_tabs

test "the page fits a phone, and a shot doesn't scroll it" {
  tab = open_tab("/?scene=12")
  tab.resize(340, 500)
  expect not tab.overflows_horizontally(css("html"))
    and not tab.overflows_horizontally(css(".needs"))
  tab.scroll_by(css("html"), 0.0, 150.0)
  top = tab.bounding_box(css("#town")).y
  expect top < 50.0
  shoot(tab, [1])
  expect tab.bounding_box(css("#town")).y == top
}

test "a finished scene's buttons fit a phone" {
  tab = open_tab("/?scene=1&film=43")
  tab.resize(340, 500)
  next = tab.bounding_box("Next scene")
  expect next.x + next.width <= 340.0
}

test "nothing spills sideways at any stage of a shoot, or in any dialog, on any screen" {
  set_time_limit(120s)
  tab = open_blank_tab()
  for (link, button, parts) in [
    ("/?scene=1", "Gap 9", ".camera .needs .wheels .strip"),
    ("/?scene=12&film=22222", "Hint", ".camera .needs .wheels .strip"),
    ("/?scene=12&film=1583", "Gap 9", ".camera .needs .wheels .strip .wrap"),
    ("/?scene=12&film=1583", "Watch the movie", "dialog .lobby"),
    ("/?scene=7", "Scenes", "dialog"),
    ("/?scene=7", "How it works", "dialog"),
    ("/?scene=12", "Make a scene", "dialog .roster .tapping .fittings .turns"),
  ] {
    tab.visit(link)
    if button == "Make a scene" { tab.click("Scenes") }
    tab.click(button)

    // The layout changes just above 480, 608 and 896.
    for width in [320, 360, 480, 481, 609, 896, 897, 1280] {
      tab.resize(width, 640)
      spilling = "html {parts}".split(' ').list().filter(it => tab.overflows_horizontally(css(it)))
      expect spilling.is_empty()
    }
  }
}

test "an upright phone has the chart under the town, and a laptop has it beside the heading" {
  tab = open_tab("/?scene=12&film=158")
  expect tab.bounding_box(css("#town")).width.round() == 784.0
  expect tab.bounding_box(css(".camera")).y == tab.bounding_box(css("hgroup")).y
  tab.resize(375, 667)
  town = tab.bounding_box(css("#town"))
  expect town.width == 359.0 and tab.bounding_box(css(".camera")).y > town.y + town.height
}

test "the widest title fits a phone, and its card in the movie" {
  tab = open_tab("/?scene={homemade_code("W".repeat(40))}&film=44")
  tab.resize(320, 640)
  expect not tab.overflows_horizontally(css("html"))
  tab.resize(1280, 800)
  tab.set_reduced_motion(true)
  tab.click("Watch the movie")
  expect becomes_true(5s, () => on_screen(tab).starts_with("WWW"))
  screen = Canvas(tab, css("#screen"))
  lit = List.filled_by(60, i => 56.0 + F64(i)).filter(x => screen.color_at(x, 205.0).r > 128)

  expect lit.first() is some(left) and left >= 70.0
}

test "the widest title fits a phone, in the list and in Remove's question" {
  tab = open_tab("/")
  tab.resize(320, 640)
  store_keepsake(tab, "W".repeat(40), "@1")
  tab.click("Scenes")
  tab.click(css(".homemade .remove"))
  expect dialog_count(tab) == 2 and not tab.overflows_horizontally(css("dialog"))
}

test "on a narrow phone, the widest title's Rename and Remove can be tapped" {
  set_time_limit(120s)
  tab = open_blank_tab()
  tab.add_touch_screen()
  tab.resize(320, 640)
  play_homemade(tab, "Hay")
  widest = "W".repeat(40)
  rename_entry(tab, widest)
  for button in ["Rename {widest}", "Remove {widest}"] {
    tab.tap(button)
    expect dialog_count(tab) == 2
    for part in ["html", ".program", "dialog:not(.program)"] {
      expect not tab.overflows_horizontally(css(part))
    }

    tab.tap("Cancel")
  }
}

test "Rename is beside Remove, even where a phone has two columns" {
  tab = open_tab("/")
  tab.resize(each(320, 375), 640)
  store_keepsake(tab, "Hay", "@1")
  tab.click("Scenes")
  expect tab.bounding_box("Rename Hay").y == tab.bounding_box("Remove Hay").y
}

const phones_on_side = [(844, 390), (844, 320), (667, 375)]

// What a player has to see in order to shoot.
const shooting = "#town, .need, .gap, .camera .primary"

// A touch screen has larger buttons.
fn open_phone(address: Str) -> BrowserTab {
  tab = open_blank_tab()
  tab.add_touch_screen()
  tab.visit(address)
  tab
}

fn out_of_sight(tab: BrowserTab, parts: Str, width: Int, height: Int) -> List<BoundingBox> {
  tab.bounding_boxes(css(parts)).filter(box => {
    box.x < 0.0 or box.y < 0.0 or box.x + box.width > F64(width) or box.y + box.height > F64(height)
  })
}

// Scrolls until the highest of them is at the top of the screen.
fn scroll_to_shoot(tab: BrowserTab) {
  top = tab.bounding_boxes(css(shooting)).map(box => box.y).min() else panic("there's no town")
  tab.scroll_by(css("html"), 0.0, top.floor())
}

fn expect_movie_fits(tab: BrowserTab, width: Int, height: Int) {
  picture = tab.bounding_box(css("#screen"))
  expect (picture.x + picture.width / 2.0 - F64(width) / 2.0).abs() <= 2.0
  expect out_of_sight(tab, "#screen, .lobby button", width, height) == []
}

test "on a phone on its side, the town is in sight with the chart and Shoot, and as wagons roll" {
  set_time_limit(120s)
  (width, height) = phones_on_side[each(0..phones_on_side.size)]
  tab = open_phone("/?scene=12&film=158")
  tab.resize(width, height)
  tab.set_frame_rate(4)
  tab.click("Gap 3")
  scroll_to_shoot(tab)
  expect out_of_sight(tab, shooting, width, height) == []
  expect tab.bounding_box(css("#town")).width >= 300.0
  expect not tab.overflows_horizontally(css("html"))

  tab.click("Shoot at gap 3")
  for _ in 0..12 {
    wait(250ms)
    expect out_of_sight(tab, "#town", width, height) == []
  }

  expect status(tab) == "All parked in 4 frames, the fewest possible!"
}

test "on a phone on its side, the movie is centered, and in sight with its buttons" {
  (width, height) = phones_on_side[each(0..phones_on_side.size)]
  tab = open_phone("/?scene=1&film=43")
  tab.resize(width, height)
  tab.click("Watch the movie")
  expect_movie_fits(tab, width, height)
}

// The layout changes at some of these sizes, or just above them.
fn wide_screens() -> List<(Int, Int)> {
  [667, 740, 896, 897, 960, 1280, 2560].flat_map(width => {
    [320, 390, 448, 449, 544, 666, 895].filter(height => height < width).map(it => (width, it))
  })
}

test "on any wide screen, all that's needed to shoot fits in sight" {
  set_time_limit(120s)
  wordiest = scene_numbers().max_by(it => scenes[it - 1].tip.size) else panic("there are no scenes")
  widest = Design { title: "W".repeat(40), layout: Layout.copying(scenes[11]) }
  tab = open_phone("/?scene={each("12", "{wordiest}", widest.code())}")
  for (width, height) in wide_screens() {
    tab.resize(width, height)
    scroll_to_shoot(tab)
    expect out_of_sight(tab, shooting, width, height) == []
    expect tab.bounding_box(css("#town")).width >= 300.0
    for part in ["html", ".camera", ".needs", ".wheels", ".strip"] {
      expect not tab.overflows_horizontally(css(part))
    }
  }
}

test "on any wide screen, the movie is centered, and in sight with its buttons" {
  set_time_limit(120s)
  tab = open_phone("/?scene=1&film=43")
  tab.click("Watch the movie")
  for (width, height) in wide_screens() {
    tab.resize(width, height)
    expect_movie_fits(tab, width, height)
  }
}
