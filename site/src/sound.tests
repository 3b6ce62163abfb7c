import test_tabs { BrowserTab, css, open_tab, wait }
import ./helpers/page { on_screen, shoot }

// It plays nothing, and the test reads its calls.
type MuteSpeaker {}

MuteSpeaker is Speaker {
  fn play(self, _note: Note) {}
}

with test_tabs, Speaker = MuteSpeaker {}

fn notes_during(steps: fn()) -> Int {
  earlier = Speaker.play.calls.size
  steps()
  Speaker.play.calls.size - earlier
}

fn watch_the_movie(tab: BrowserTab) {
  tab.click("Watch the movie")
  wait(2s)
}

test "the shutter, the fanfare and the piano each start notes" {
  tab = open_tab("/?scene=1")
  expect notes_during(() => shoot(tab, [4])) == 2
  expect notes_during(() => shoot(tab, [3])) == 2 + 4
  expect notes_during(() => watch_the_movie(tab)) > 0
}

test "no note starts while the sound is off, to the very end of the movie" {
  set_time_limit(120s)
  tab = open_tab("/?scene=1")
  tab.click("Turn sound off")
  shoot(tab, [4, 3])
  watch_the_movie(tab)
  wait(15s)
  expect on_screen(tab).starts_with("The End")
  expect Speaker.play.calls.size == 0
}

test "the piano follows the switch partway through the movie, and stops when Back closes it" {
  tab = open_tab("/?scene=1&film=43")
  watch_the_movie(tab)
  tab.click(css("dialog [aria-label='Turn sound off']"))
  expect notes_during(() => wait(1s)) == 0
  tab.click(css("dialog [aria-label='Turn sound on']"))
  expect notes_during(() => wait(1s)) > 0
  tab.back()
  expect notes_during(() => wait(1s)) == 0
}

test "turning the sound off partway through the fanfare stops the rest of its notes" {
  tab = open_tab("/?scene=1&film=4")
  tab.click("Gap 3")
  tab.click("Shoot at gap 3")

  // The shutter has two notes, and the fanfare's first comes next.
  while Speaker.play.calls.size < 3 { wait(10ms) }
  tab.click("Turn sound off")
  wait(1s)
  expect Speaker.play.calls.size == 3
}
