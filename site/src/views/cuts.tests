import test_tabs { css, open_tab, wait }
import ../helpers/page { needs, shoot, status, strip }
import ../helpers/pixels { color_over, is_red }

with test_tabs

test "the film runs out, and Undo gives a frame back" {
  tab = open_tab("/")
  expect status(tab) == "3 frames left." and strip(tab) == ["start", "1", "2", "spare"]
  expect tab.is_disabled("Undo") and tab.is_disabled("Retake")
  shoot(tab, [2, 4, 9])
  expect status(tab) == "Out of film! Undo a frame, or retake."
    and tab.is_disabled("Shoot at gap 9")
  expect strip(tab) == ["start", "gap 2", "gap 4", "gap 9"]
  tab.click("Undo")
  expect status(tab) == "1 frame left." and needs(tab) == ["Ada needs +1"]
  shoot(tab, [1])
  expect status(tab) == "All parked in 3 frames. It can be done in 2."
}

test "a frame of the strip cuts the film back to there, and Retake empties it" {
  tab = open_tab("/?scene=1&film=211")
  tab.click("Cut back to frame 1, gap 2")
  expect strip(tab) == ["start", "gap 2", "2", "spare"] and needs(tab) == ["Ada needs +5"]
  tab.click("Retake")
  expect needs(tab) == ["Ada needs +7"]
}

test "an undo while the wagons roll lets the next frame be shot at once" {
  tab = open_tab("/")
  tab.click("Gap 4")
  tab.click("Shoot at gap 4")
  wait(100ms)
  tab.click("Undo")
  expect tab.texts(css(".outcome")) == ["Rolls 4 forward."]
  shoot(tab, [2])
  expect strip(tab) == ["start", "gap 2", "2", "spare"]
}

test "a hint chooses a gap, and goes away with the next frame" {
  tab = open_tab("/?scene=5")
  tab.click("Hint")
  expect status(tab) == "Try gap 3." and tab.is_checked("Gap 3")
  shoot(tab, [3])
  expect status(tab) == "2 frames left."
  shoot(tab, [2])
  expect status(tab) == "All parked in 2 frames, the fewest possible!" and tab.is_disabled("Hint")
}

test "a hint says how far to go back from a dead end" {
  tab = open_tab("/?scene=1&film=11")
  tab.click("Hint")
  expect status(tab) == "A dead end. Cut back to frame 1."
  tab.visit("/?scene=2&film=1")
  tab.click("Hint")
  expect status(tab) == "A dead end. Retake from the start."
}

test "each still of the strip shows the town after its own frame" {
  tab = open_tab("/?scene=1&film=42")
  for frame, place in [1, 5, 7] {
    still = css(".strip li:nth-child({frame + 1}) canvas")
    found = [1, 5, 7].filter(at => is_red(color_over(tab, still, F64(at) - 0.3, 5.0, up: 0.76)))
    expect found == [place]
  }
}
