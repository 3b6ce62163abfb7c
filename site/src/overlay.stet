// What's open over the scene. It has a step of its own in the browser's history, whose address is
// the scene's with a mark added, so Back closes it and does nothing else.
import router
import ./rules/film { Film }

pub type Overlay = program | workshop | help | cinema(List<Film>)

const mark = "dialog"
live is_marked = router.fragment() == mark

// This outlasts a closing, so that Forward can reopen it.
var latest: Overlay? = none

var is_readdressing = false

pub live current: Overlay? = if @is_marked or @is_readdressing { @latest } else { none }

// One that's opened from another takes over its step.
pub fn open(overlay: Overlay) {
  @latest = overlay
  if not @is_marked { router.step("#{mark}") }
}

// This goes Back, unless a link led straight to the mark, which is then just dropped.
pub fn close() { router.return_to(router.with_current_query("?")) }

// Gives another address to the open overlay's step, and to the scene's step under it. A browser can
// only rewrite the step that it's at, so this goes Back and then on again, with the overlay open.
pub fn readdress(address: Href) {
  @is_readdressing = true

  // After `close`, the address would read as changed before the browser had really gone Back.
  Nav.back()
  await until not @is_marked
  router.replace(address)
  router.step("#{mark}")
  @is_readdressing = false
}

// The step that a closed overlay leaves ahead has the film as it was then. Once that has changed,
// Forward mustn't reopen it, or Back would change the film behind it.
pub fn forget() { @latest = none }

// A reload, a link or Forward can come to the mark when there's nothing to show.
task leave_empty_step {
  run while @is_marked and @latest is none

  if router.arrival == :back_forward { Nav.back() } else { close() }
}
