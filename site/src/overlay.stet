// What's open over the scene. It has a step of its own in the browser's history, whose address is
// the scene's with a mark added, so Back closes it and does nothing else.
import browser
import router
import ./rules/film { Film }

pub type Overlay = program | workshop | help | cinema(List<Film>)

const mark = "dialog"
live is_marked = router.fragment() == mark

// This outlasts a closing, so that Forward can reopen it.
var latest: Overlay? = none

var is_readdressing = false

pub live current: Overlay? = if @is_marked or @is_readdressing { @latest } else { none }

// One that's opened from another takes over its step.
pub fn open(overlay: Overlay) {
  @latest = overlay
  if not @is_marked { router.step("#{mark}") }
}

// This goes Back, unless a link led straight to the mark, which is then just dropped.
pub fn close() { router.return_to(router.with_current_query("?")) }

// Gives another address to the open overlay's step, and to the scene's step under it. A browser can
// only rewrite the step that it's at, so this goes Back and then on again, with the overlay open.
pub fn readdress(address: Href) {
  @is_readdressing = true

  // After `close`, the address would read as changed before the browser had really gone Back.
  Nav.back()
  await until not @is_marked
  router.replace(address)
  router.step("#{mark}")
  @is_readdressing = false
}

// The step that a closed overlay leaves ahead has the film as it was then. Once that has changed,
// Forward mustn't reopen it, or Back would change the film behind it.
pub fn forget() { @latest = none }

// Whether the browser came to this step from the one just before it. If it won't say, that's
// likely.
var came_forward = true

// The browser's key for the step that `latest` was opened at.
var latest_step: Text? = none

task follow_steps {
  if window.supports("navigation") {
    window.navigation.on_currententrychange(move => note_move(move))
  }

  window.on_pageshow(showing => if showing.persisted { resume() })
  await until false
}

fn note_move(move: NavigationCurrentEntryChangeEvent) {
  step = window.navigation.current_entry else return
  if move.from.index != step.index { @came_forward = move.from.index + 1 == step.index }
  if step.url?.ends_with("#{mark}") != true { return }
  if move.navigation_type == :push { @latest_step = step.key }

  // An older overlay's step stays in the page's history if a fragment was typed over it.
  if move.navigation_type == :traverse and @latest_step != step.key { forget() }
}

live is_empty_step = @is_marked and @latest is none

fn was_loaded_from_history() -> Bool {
  load = window.performance.get_entries_by_type("navigation").first() else return false
  load.as<PerformanceNavigationTiming>()?.type == :back_forward
}

// A reload, a link, Back or Forward can come to the mark when there's nothing to show.
task leave_empty_step {
  run while @is_empty_step

  if router.arrival == :back_forward {
    if @came_forward { jump_empty_step() } else { Nav.back() }
  } else if router.arrival == :loaded and was_loaded_from_history() {
    // `close` would show this step's film at the step before, which may have a newer one.
    Nav.back()
  } else {
    close()
  }
}

// A browser won't say whether another site is ahead. So this goes Back and then two steps on, which
// does nothing if the empty step is the last.
action jump_empty_step() {
  restart if running

  Nav.back()
  await until not @is_marked
  window.history.go(2)
}

// A quick second Forward cancels that jump, and Back may then find the page in memory as it was.
fn resume() {
  jump_empty_step.stop()
  if @is_empty_step { Nav.back() }
}
