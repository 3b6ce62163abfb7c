// The homemade scenes that are kept in this browser, and their films. Each keepsake is an empty
// file with its name. Saving only adds one, so no tab can undo another's work.
import browser
import storage
import widgets/toasts
import ./rules/film { Film }
import ./rules/homemade { Homemade }
import ./rules/keepsakes { Keepsake, listing_for }
import ./rules/ledger { Ledger }
import ./rules/slate { film_code }

const folder = "homemade/"

var ledger = Ledger()
pub live kept = @ledger.kept()

live other_tabs = storage.watch(folder, on.outside_change: read_again())

task first_read { await read_files() }

action read_again() {
  restart if running

  await read_files()
}

fn read_files() {
  files = await Storage.files(folder) else return
  @ledger.note_files(files.filter_map(((key, _)) => Keepsake.parse(try key.strip_prefix(folder))))
}

pub fn list(made: Homemade) {
  keep(listing_for(@kept, made.design.code(), Clock.now().ms()))
}

// It's kept even if the scene isn't listed, since the list may not have been read yet.
pub fn offer(made: Homemade, finished: Film) {
  keep(:film(made.design.code(), film_code(finished)))
}

pub fn rename(from: Homemade, to: Homemade) {
  @ledger.rename(from.design.code(), to.design.code())
  update_files()
}

// Takes a scene out of the list, with its films.
pub action remove(code: Text) {
  overlap if running

  // This comes before any wait, during which another save could write its unsaved files.
  @ledger.drop_unsaved(code)

  // Another tab may have saved a film of it that this one has yet to hear of.
  await read_files()
  for keepsake in @ledger.remove(code) {
    if not await delete(keepsake, if_refused: "This browser wouldn't remove it.") { return }
  }

  // If its renaming was never saved, it still has files under the old title. Or the ledger may have
  // retired its own files, for another scene's sake.
  if @ledger.has_retired_files() { update_files() }
}

fn keep(keepsake: Keepsake) {
  @ledger.keep([keepsake])
  update_files()
}

// One runs at a time, or it could write a file that the next has just deleted.
action update_files() {
  queue if running

  claim before delete_retired() { save() returned true }

  if await save() { await delete_retired() }
}

// Returns false if the browser refuses one.
fn save() -> Bool {
  claim before Storage.set_file(_, file) { file is not none }
  claim if Storage.set_file returned false { not result }

  while @ledger.next_to_save() is some(keepsake) {
    if not await Storage.set_file(folder + keepsake.name(), File([""], "keepsake")) {
      toasts.show("That couldn't be saved in this browser. Copy its link to keep it.", kind: :error)
      return false
    }

    @ledger.note_saved(keepsake)
  }

  true
}

fn delete_retired() {
  while @ledger.next_to_delete() is some(keepsake) {
    if not await delete(keepsake, if_refused: "This browser wouldn't remove the old title.") {
      return
    }
  }
}

// Returns false if the browser refuses.
fn delete(keepsake: Keepsake, if_refused: Str) -> Bool {
  if not await Storage.set_file(folder + keepsake.name(), none) {
    toasts.show(if_refused, kind: :error)
    return false
  }

  @ledger.note_deleted(keepsake)
  true
}
