import test_tabs { BrowserTab, css, open_tab, wait }
import ../helpers/pixels { Canvas, is_red, spoke_steps }

with test_tabs

test "each wheel's true turn is shown beside what it looks like" {
  tab = open_tab("/?scene=3")
  expect tab.texts(css(".build")) == ["Ada 6 spokes, speed 3", "Bess 4 spokes, speed 2"]
  tab.click("Gap 5")
  expect tab.texts(css(".illusion"))
    == ["Turns 15 steps, which is a tie.", "Turns 10 steps, which looks like −5."]
  expect tab.texts(css(".outcome")) == ["Stays still.", "Rolls 5 back."]
}

test "the preview says what would stop a wagon" {
  tab = open_tab("/?scene=2")
  tab.click("Gap 2")
  expect tab.texts(css(".outcome"))
    == ["Rolls 3 back, up to the fence.", "Rolls 2 forward, up to the fence."]
  tab.click("Gap 8")
  expect tab.texts(css(".outcome"))
    == ["Rolls 4 forward. On the mark!", "Rolls 6 back. On the mark!"]
  tab.visit("/?scene=5")
  tab.click("Gap 2")
  expect tab.texts(css(".outcome")) == ["Rolls 2 back, up to Bess.", "Rolls 2 forward."]
  tab.visit("/?scene=8")
  tab.click("Gap 9")
  expect tab.texts(css(".outcome"))
    == ["Rolls 1 forward, to a standoff with Bess.", "Rolls 1 back, to a standoff with Ada."]
}

test "the wheel on film is drawn at its true angle in each frame" {
  // At gap 5 Ada's spokes land halfway, so the top of the wheel has one in every other frame.
  tab = open_tab("/")
  tab.click("Gap 5")
  wheel = css(".close-ups")
  size = tab.bounding_box(wheel)
  wait(50ms)
  for frame in 0..4 {
    expect (tab.color_at(wheel, size.width * 0.75, size.height * 0.27).r > 180) == (frame % 2 == 0)
    wait(100ms)
  }
}

// The steps that have spokes, on the wheel that's on film in this row.
fn spokes_on_film(tab: BrowserTab, row: Int) -> List<Int> {
  wheel = Canvas(tab, css(".wheel:nth-child({row + 2}) canvas"), width: 200.0)
  spoke_steps(angle => {
    (x, y) = (150.0 + 28.0 * angle.sin(), 50.0 - 28.0 * angle.cos())
    wheel.color_at(x, y).a > 128
  })
}

test "each close-up has its wagon's spokes, and turns by its speed times the gap" {
  set_time_limit(120s)
  tab = open_tab("/?scene=12")
  tab.click("Gap 2")
  wait(150ms)

  // One frame has gone by, in which the wheels have turned 2, 14, 2 and 8 steps.
  expect spokes_on_film(tab, 0) == [2, 8, 14, 20, 26, 32, 38, 44, 50, 56]
  expect spokes_on_film(tab, 1) == [4, 14, 24, 34, 44, 54]
  expect spokes_on_film(tab, 2) == [2, 14, 26, 38, 50]
  expect spokes_on_film(tab, 3) == [3, 8, 13, 18, 23, 28, 33, 38, 43, 48, 53, 58]
}

test "the painted spoke goes forward by the true turn, while the arrow on film points back" {
  // At gap 7, Ada's wheel turns by 42 degrees. The picture is 200 wide, with hubs at 50 and 150.
  tab = open_tab("/")
  tab.click("Gap 7")
  wheel = Canvas(tab, css(".close-ups"), width: 200.0)
  expect is_red(wheel.color_at(66.7, 31.4))
  expect is_red(wheel.color_at(127.0, 10.3))
  expect wheel.color_at(173.0, 10.3).a == 0
}

test "a wagon that can't move at all is told why" {
  tab = open_tab("/?scene=4")
  tab.click("Gap 9")
  expect tab.texts(css(".outcome")) == ["Rolls 1 back.", "Blocked by the fence."]
  tab.visit("/?scene=8&film=9")
  tab.click("Gap 9")
  expect tab.texts(css(".outcome"))
    == ["Held in a standoff with Bess.", "Held in a standoff with Ada."]
}
