// The homemade scenes that are kept in this browser, and their films. Each keepsake is an empty
// file with its name. Saving only adds one, so no tab can undo another's work.
import browser
import storage
import widgets/dialog
import widgets/toasts
import ./rules/film { Film }
import ./rules/homemade { Homemade }
import ./rules/keepsakes { Keepsake, listing_for, renaming }
import ./rules/slate { film_code }

const folder = "homemade/"

var saved = List<Keepsake>()

// These show at once. One that the browser refuses is tried again with the next.
var unsaved = List<Keepsake>()

// A renaming hides these at once. Their files stay until those that replace them are saved, so
// that a refusal or a crash can't lose the scene.
var superseded = List<Keepsake>()

pub live kept = (@saved + @unsaved).filter(it => not @superseded.has(it))

live other_tabs = storage.watch(folder, on.outside_change: read_again())

task first_read { await read_files() }

action read_again() {
  restart if running

  await read_files()
}

fn read_files() {
  files = await Storage.files(folder) else return
  @saved = files.filter_map(((key, _)) => Keepsake.parse(try key.strip_prefix(folder)))
}

pub fn list(made: Homemade) {
  keep([listing_for(@kept, made.design.code(), Clock.now().ms())])
}

// It's kept even if the scene isn't listed, since the list may not have been read yet.
pub fn offer(made: Homemade, finished: Film) {
  keep([:film(made.design.code(), film_code(finished))])
}

pub fn rename(from: Homemade, to: Homemade) {
  change = renaming(@kept, from.design.code(), to.design.code())
  @unsaved.retain(it => not change.superseded.has(it))
  @superseded += change.superseded
  keep(change.added)
}

fn keep(newest: [Keepsake]) {
  @superseded.retain(it => not newest.has(it))
  @unsaved += newest
  update_files()
}

// One runs at a time, or it could write a file that the next has just deleted.
action update_files() {
  queue if running

  claim before delete_superseded() { save() returned true }

  if await save() { await delete_superseded() }
}

// Returns false if the browser refuses one.
fn save() -> Bool {
  claim before Storage.set_file(_, file) { file is not none }
  claim if Storage.set_file returned false { not result }

  while copy @unsaved.first() is some(keepsake) {
    if not await Storage.set_file(folder + keepsake.name(), File([""], "keepsake")) {
      toasts.show("That couldn't be saved in this browser. Copy its link to keep it.", kind: :error)
      return false
    }

    @unsaved.retain(it => it != keepsake)
    @saved.push(keepsake)
  }

  true
}

// It stops if more needs saving meanwhile, since that may be another renaming.
fn delete_superseded() {
  while @unsaved.is_empty() and copy @superseded.first() is some(keepsake) {
    if not await Storage.set_file(folder + keepsake.name(), none) {
      toasts.show("This browser wouldn't remove the old title.", kind: :error)
      return
    }

    @saved.retain(it => it != keepsake)
    @superseded.retain(it => it != keepsake)
  }
}

// The scene's films go with it, even any that this tab has yet to hear of.
pub action remove(code: Text, title: Text) {
  overlap if running

  is_sure = await dialog.confirm(
    "Remove “{title}”?",
    detail: "Its best film goes with it. Links to it will still work.",
    accept: "Remove",
    is_destructive: true,
  )
  if not is_sure { return }

  @unsaved.retain(it => it.scene() != code)
  await read_files()
  for keepsake in @kept.filter(it => it.scene() == code) {
    if not await Storage.set_file(folder + keepsake.name(), none) {
      toasts.show("This browser wouldn't remove it.", kind: :error)
      return
    }

    @saved.retain(it => it != keepsake)
  }

  // If its renaming was never saved, it still has files under the old title.
  if not @superseded.is_empty() { update_files() }
}
