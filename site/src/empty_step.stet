// An overlay's step in the history is empty if there's nothing to show at it. That happens when the
// page has been loaded since it was opened, the film has changed, or another overlay has been
// opened at another step. The player never stays at an empty step, and `leave` says where they go.
import browser
import router
import ./overlay

// How the browser came to the step.
type Approach = forward | back | from_another_page | link_or_reload

// Whether it came from the step just before. If it won't say, that's likely.
var came_forward = true

// The browser's key for the step at which the latest overlay was opened.
var opened_at: Text? = none

task leave {
  run while overlay.is_at_empty_step

  match approach() {
    :forward => jump_over()
    :back => Nav.back()
    // `close` would show this step's film at the step before, which may have a newer one.
    :from_another_page => Nav.back()
    :link_or_reload => overlay.close()
  }
}

fn approach() -> Approach {
  match router.arrival {
    :back_forward => if @came_forward { :forward } else { :back }
    :loaded if was_loaded_from_history() => :from_another_page
    else => :link_or_reload
  }
}

fn was_loaded_from_history() -> Bool {
  load = window.performance.get_entries_by_type("navigation").first() else return false
  load.as<PerformanceNavigationTiming>()?.type == :back_forward
}

// A browser won't say whether another site is ahead. So this goes Back and then two steps on, which
// does nothing if the empty step is the last.
action jump_over() {
  restart if running

  Nav.back()
  await until not overlay.is_at_step
  window.history.go(2)
}

// A quick second Forward cancels that jump, and the browser may keep the page in memory as it was.
// When Back restores it, `leave` has already run.
fn leave_restored_page() {
  jump_over.stop()
  if overlay.is_at_empty_step { Nav.back() }
}

task watch_history {
  if window.supports("navigation") {
    window.navigation.on_currententrychange(move => {
      step = window.navigation.current_entry else return
      note_direction(move.from, step)
      if step.url?.ends_with("#{overlay.fragment}") == true { note_overlay_step(move, step) }
    })
  }

  window.on_pageshow(showing => if showing.persisted { leave_restored_page() })
  await until false
}

fn note_direction(from: NavigationHistoryEntry, to: NavigationHistoryEntry) {
  if from.index != to.index { @came_forward = from.index + 1 == to.index }
}

// An older overlay's step stays in the page's history if a fragment was typed over it. The latest
// overlay mustn't turn up there.
fn note_overlay_step(move: NavigationCurrentEntryChangeEvent, step: NavigationHistoryEntry) {
  if move.navigation_type == :push { @opened_at = step.key }
  if move.navigation_type == :traverse and @opened_at != step.key { overlay.forget() }
}
