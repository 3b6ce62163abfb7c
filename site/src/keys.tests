import test_tabs { open_tab, wait }
import ./helpers/page { needs, status, strip }

with test_tabs

test "a scene can be played by the keyboard alone" {
  tab = open_tab("/")
  tab.set_frame_rate(4)
  tab.press("3")
  tab.press("right")
  expect tab.is_checked("Gap 4")
  tab.press("enter")
  wait(3s)
  expect needs(tab) == ["Ada needs +3"]
  tab.press("s")
  wait(3s)
  expect needs(tab) == ["Ada needs −1"]
  tab.press("z")
  tab.press("h")
  expect needs(tab) == ["Ada needs +3"] and tab.is_checked("Gap 3")
  tab.press("r")
  expect needs(tab) == ["Ada needs +7"]
}

test "the gap stops at its ends, and the browser keeps its own shortcuts" {
  tab = open_tab("/")
  tab.press("left")
  tab.press("0")
  tab.press("ctrl+5")
  expect tab.is_checked("Gap 1")
  tab.press("9")
  tab.press("right")
  expect tab.is_checked("Gap 9")
}

test "keys don't reach the film from inside a dialog" {
  tab = open_tab("/?scene=1&film=4")
  tab.click("How it works")
  tab.press("r")
  tab.press("escape")
  expect needs(tab) == ["Ada needs +3"]
}

test "holding S down shoots one frame, though the key goes on repeating after the roll" {
  tab = open_tab("/?scene=1")
  tab.set_frame_rate(4)
  tab.key_down("s")
  for _ in 0..40 {
    wait(100ms)
    tab.key_repeat("s")
  }

  tab.key_up("s")
  expect strip(tab) == ["start", "gap 1", "2", "spare"]
  expect needs(tab) == ["Ada needs +6"] and status(tab) == "2 frames left."
}
