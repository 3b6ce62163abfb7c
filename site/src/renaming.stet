// Gives a homemade scene another title. That changes its code, so whatever is kept under the code
// has to follow: the scene's steps in the history, its files on the shelf, and its draft.
import router
import ./address
import ./draft
import ./overlay
import ./rules/aliases { Aliases }
import ./rules/homemade { Homemade }
import ./shelf

// The renamings since the page was loaded. A link loads the page afresh, so it keeps its title.
var aliases = Aliases()

// This is called while Scenes is open. If it's the open scene, this waits for the history to move.
pub fn rename(from: Homemade, to: Homemade) {
  if from == to { return }
  (old_code, new_code) = (from.design.code(), to.design.code())
  @aliases.note_renaming(old_code, new_code)

  // The scene may be going back to a title that it had before.
  release(new_code)
  if address.slate == :homemade(from) { await overlay.readdress(address.with_scene(new_code)) }

  shelf.rename(from, to)
  draft.rename(from, to)
}

// From now on this code names a scene of its own, even if a renamed scene used to have it.
pub fn release(code: Str) { @aliases.release(code) }

// An earlier step of a renamed scene takes the new title when Back or Forward comes to it.
task follow_renaming {
  run while overlay.current is none
  restart on router.url

  code = @aliases.current_code(address.slate.code()) else return
  router.replace(address.with_scene(code))
}
