// What's open over the scene. It has a step of its own in the browser's history, whose address is
// the scene's with `#dialog` added, so Back closes it and does nothing else. If the browser comes
// to such a step when there's nothing to show, empty_step.stet moves it on.
import router
import ./rules/film { Film }

pub type Overlay = program | workshop | help | cinema(List<Film>)

pub const fragment = "dialog"

// This outlasts a closing, so that Forward can reopen it.
var latest: Overlay? = none

// It stays open while `readdress` is away from its step.
var is_readdressing = false

pub live is_at_step = router.fragment() == fragment
pub live is_at_empty_step = @is_at_step and @latest is none
pub live current: Overlay? = if @is_at_step or @is_readdressing { @latest } else { none }

// One that's opened from another takes over its step.
pub fn open(overlay: Overlay) {
  @latest = overlay
  if not @is_at_step { router.step("#{fragment}") }
}

// This goes Back, unless a link led straight to the step, whose fragment is then just dropped.
pub fn close() { router.return_to(router.with_current_query("?")) }

// Gives another address to the open overlay's step, and to the scene's step under it. A browser can
// only rewrite the step that it's at, so this goes Back and then on again, with the overlay open.
pub fn readdress(address: Href) {
  @is_readdressing = true

  // After `close`, the address would read as changed before the browser had really gone Back.
  Nav.back()
  await until not @is_at_step
  router.replace(address)
  router.step("#{fragment}")
  @is_readdressing = false
}

// The step that a closed overlay leaves ahead has the film as it was then. Once that has changed,
// Forward mustn't reopen it, or Back would change the film behind it.
pub fn forget() { @latest = none }
