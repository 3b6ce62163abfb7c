import test_tabs { BrowserTab, css, open_blank_tab, open_tab, role }
import ../helpers/models { homemade_code }
import ../helpers/page {
  has_dialog, heading, needs, nudge, open_workshop, ruling, shoot, status, strip,
}
import ../helpers/pixels { Canvas, color_over, is_blue, is_red, whole_crossroads }

with test_tabs

fn workshop_over(link: Str) -> BrowserTab {
  tab = open_tab(link)
  open_workshop(tab)
  tab
}

test "the verdict follows a mark as it's moved" {
  tab = workshop_over("/?scene=1")
  expect ruling(tab) == "Par 2, in 2 ways."
  nudge(tab, "Ada", "Mark", -3)
  expect ruling(tab) == "Par 1, in 1 way."
  tab.press("end")
  expect ruling(tab) == "Par 3, in 20 ways."
  nudge(tab, "Ada", "Mark", -9)
  expect ruling(tab) == "Everyone is already parked."
}

test "the workshop opens on a copy of the scene at its start" {
  tab = workshop_over("/?scene=8&film=9")
  expect ruling(tab) == "Par 3, in 4 ways." and tab.value("Title") == "The Standoff"
  tab.visit("/?scene=12")
  open_workshop(tab)
  expect ruling(tab) == "Par 4, in 6 ways." and tab.value("Map") == "town_square"
  tab.click(role(:tab, "Clem"))
  expect ["Street", "Spokes", "Speed", "Start", "Mark"].map(field => tab.value(field))
    == ["2", "5", "1", "0", "5"]
}

test "each wheel's turns follow its spokes and speed, as wagons come and go" {
  tab = workshop_over("/?scene=1")
  expect tab.is_disabled("Remove Ada")
  tab.click("Add a wagon")
  tab.type("Spokes", "4")
  tab.type("Speed", "2")
  expect tab.texts(css(".turns tbody tr"))
    == ["Ada +1 +2 +3 +4 tie −4 −3 −2 −1", "Bess +2 +4 +6 −7 −5 −3 −1 +1 +3"]
  for _ in 0..2 { tab.click("Add a wagon") }
  expect tab.is_disabled("Add a wagon")
  for name in ["Dot", "Clem", "Ada"] {
    tab.click(role(:tab, name))
    tab.click("Remove {name}")
  }

  expect tab.texts(css(".turns tbody tr")) == ["Ada +2 +4 +6 −7 −5 −3 −1 +1 +3"]
}

test "another map or street keeps a wagon's start and mark on it" {
  tab = workshop_over("/?scene=7")
  expect tab.texts(css(".fittings label:first-child option"))
    == ["First Street ↘", "First Avenue ↗"]
  tab.type("Map", "Town Square")
  expect (tab.value("Start"), tab.value("Mark")) == ("7", "9")
  tab.type("Map", "High Street")
  tab.press_in("Mark", "end")
  expect tab.value("Mark") == "11"
  tab.type("Street", "Second Avenue ↗")
  expect tab.texts(css(".place small")) == ["square 7", "square 9"]
}

test "a title stops at forty characters, however long each is" {
  tab = workshop_over("/")
  letter = each("x", "🐴")
  tab.type("Title", letter.repeat(42))
  expect tab.value("Title") == letter.repeat(40)
}

test "Back closes the workshop, and each scene's draft lasts until a reload" {
  tab = workshop_over("/?scene=2&film=1")
  nudge(tab, "Bess", "Mark", 1)
  expect ruling(tab) == "Par 2, in 1 way."
  tab.back()
  expect not has_dialog(tab) and strip(tab) == ["start", "gap 1", "spare"]

  tab.click("Scenes")
  tab.click(css(".title", text: "8. The Standoff"))
  open_workshop(tab)
  expect ruling(tab) == "Par 3, in 4 ways."
  tab.type("Title", "Another")
  tab.back()
  tab.back()
  open_workshop(tab)
  expect ruling(tab) == "Par 2, in 1 way." and tab.value("Title") == "The Wrong Way"

  tab.reload()
  open_workshop(tab)
  expect ruling(tab) == "Par 1, in 1 way."
}

// Touches a point of the crossroads' map.
fn touch(tab: BrowserTab, x: F64, y: F64) {
  (across, down) = whole_crossroads.locate(x, y, 0.0)
  Canvas(tab, css("#lot")).touch(across, down)
}

test "on a phone, a tap places the chosen wagon's mark or start, on its own street" {
  tab = open_blank_tab()
  tab.add_touch_screen()
  tab.resize(340, 640)
  tab.visit("/?scene=2")
  open_workshop(tab)
  touch(tab, 5.0, 9.0)
  expect ruling(tab) == "Par 1, in 1 way." and tab.value("Mark") == "7"

  touch(tab, 5.0, 5.0)
  tab.tap(role(:tab, "Bess"))
  touch(tab, 5.3, 4.7)
  expect ruling(tab) == "Ada and Bess have the same mark."
  expect tab.is_disabled("Play")
    and tab.is_disabled("Copy link")
    and tab.is_visible("Fix the marks")
  tab.tap("start")
  touch(tab, 5.0, 5.0)
  tab.tap(role(:tab, "Ada"))
  touch(tab, 4.7, 5.0)
  expect ruling(tab) == "Ada and Bess start on the same square."
  expect tab.is_disabled("Play") and tab.is_disabled("Copy link")
  expect not tab.is_visible("Fix the marks")
}

test "the workshop's town shows each start and mark where it was put" {
  tab = workshop_over("/?scene=2")
  lot = css("#lot")
  touch(tab, 9.0, 5.0)
  expect is_red(color_over(tab, lot, 9.44, 5.0)) and not is_red(color_over(tab, lot, 7.44, 5.0))
  tab.click(role(:tab, "Bess"))
  tab.click("start")
  touch(tab, 5.0, 0.0)
  expect is_blue(color_over(tab, lot, 5.0, 0.1, up: 0.8))
  expect not is_blue(color_over(tab, lot, 5.0, 8.1, up: 0.8))
}

test "a scene with a new wagon can be played to its end" {
  tab = workshop_over("/?scene=1")
  tab.click("Add a wagon")
  for (field, choice) in [("Spokes", "4"), ("Speed", "3"), ("Start", "8"), ("Mark", "2")] {
    tab.type(field, choice)
  }

  expect ruling(tab) == "Par 2, in 1 way." and not tab.is_visible("Fix the marks")
  tab.type("Title", " ")
  tab.click("Play")
  expect heading(tab) == "Homemade Untitled"
  expect needs(tab) == ["Ada needs +7", "Bess needs −6"] and status(tab) == "3 frames left."
  tab.click("Hint")
  expect status(tab) == "Try gap 4."
  shoot(tab, [4, 4])
  expect status(tab) == "All parked in 2 frames, the fewest possible!"
}

test "Fix the marks makes a scene playable" {
  tab = workshop_over("/?scene=11")
  tab.type("Speed", "5")
  expect ruling(tab) == "This can't be finished in 4 frames." and tab.is_disabled("Play")
  tab.click("Fix the marks")
  expect ruling(tab) == "Par 4, in 1 way."
  tab.click("Play")
  expect needs(tab) == ["Ada needs +2", "Bess needs −2", "Clem needs +5", "Dot needs −4"]
}

test "Fix the marks changes nothing if no marks would do, and says so until the next change" {
  tab = workshop_over("/?scene=1")
  tab.type("Speed", "5")
  tab.click("Fix the marks")
  expect tab.is_visible("No gap moves any wagon.") and tab.value("Mark") == "8"
  tab.type("Speed", "2")
  expect not tab.is_visible("No gap moves any wagon.")
}

test "Play starts a blank film, and one Back returns to the film that was left" {
  tab = workshop_over("/?scene=2&film=1")
  nudge(tab, "Bess", "Mark", 1)
  tab.back()
  open_workshop(tab)
  tab.click("Play")
  expect needs(tab) == ["Ada needs +4", "Bess needs −5"]

  // That goes for the very scene that's open too.
  shoot(tab, [4])
  open_workshop(tab)
  tab.click("Play")
  expect strip(tab) == ["start", "1", "2", "spare"]
  tab.back()
  expect not has_dialog(tab) and strip(tab) == ["start", "gap 4", "2", "spare"]
  tab.back()
  expect not has_dialog(tab) and tab.address() == "/?scene=2&film=1"
}

test "the workshop's link gives a friend the very title, and a blank film" {
  title = "Hay & Oats #1, 50% ¡olé!"
  tab = workshop_over("/?scene=2&film=1")
  nudge(tab, "Bess", "Mark", 1)
  tab.type("Title", title)
  tab.click("Copy link")
  link = "/?scene={homemade_code(title)}&film="
  expect tab.copied()?.ends_with(link) == true and tab.has_text(css(".toast"), "Copied.")

  friend = open_tab(link, browser: "friend")
  expect heading(friend) == "Homemade {title}"
  expect strip(friend) == ["start", "1", "2", "spare"]
  expect needs(friend) == ["Ada needs +4", "Bess needs −5"]
}
