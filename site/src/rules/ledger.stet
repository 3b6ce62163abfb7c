// What a tab knows of the keepsakes' files, and which it has still to write or delete.
import ./aliases { Aliases }
import ./keepsakes { Keepsake, renaming }

pub type Ledger {
  saved: List<Keepsake> = [],
  // These show at once. One that the browser refuses is tried again with the next.
  unsaved: List<Keepsake> = [],
  // These are hidden at once, but their files stay until everything has been saved, so that a
  // refusal or a crash can't lose a renamed scene. `rename` retires the files of the old title, and
  // `remove` those that a renamed scene may still need.
  retired: List<Keepsake> = [],
  // The codes that renamed scenes may still be saved under, until everything has been saved.
  aliases: Aliases = Aliases(),
}

pub fn Ledger.new() -> Ledger { Ledger {} }

pub fn Ledger.kept(self) -> List<Keepsake> {
  (@saved + @unsaved).filter(it => not @retired.has(it))
}

pub fn Ledger.keep(edit self, newest: [Keepsake]) {
  @retired.retain(it => not newest.has(it))
  @unsaved += newest
}

pub fn Ledger.rename(edit self, from: Str, to: Str) {
  change = renaming(@kept(), from, to)
  @unsaved.retain(it => not change.superseded.has(it))
  @retired += change.superseded
  @keep(change.added)
  @aliases.note_renaming(from, to)
}

// Removing a scene starts with this, and ends with `remove` once the files have been read again.
pub fn Ledger.drop_unsaved(edit self, scene: Str) {
  claim every keepsake in (old self).kept() { keepsake.scene() == scene or @kept().has(keepsake) }

  @unsaved.retain(it => it.scene() != scene)
}

// Returns the files to delete. If a renamed scene is still saved under this code, the two may share
// files, so they're only retired.
pub fn Ledger.remove(edit self, scene: Str) -> List<Keepsake> {
  // No other scene loses its place or a film.
  claim every keepsake in result { keepsake.scene() == scene }
  claim every keepsake in (old self).kept() { keepsake.scene() == scene or @kept().has(keepsake) }

  files = @kept().filter(it => it.scene() == scene)
  @aliases.forget_scene(scene)
  if @aliases.current_code(scene) is none { return files }
  @retired += files
  []
}

pub fn Ledger.next_to_save(self) -> Keepsake? { @unsaved.first() }

pub fn Ledger.has_retired_files(self) -> Bool { not @retired.is_empty() }

// There's none while anything needs saving, since that may be a renaming.
pub fn Ledger.next_to_delete(self) -> Keepsake? {
  if @unsaved.is_empty() { @retired.first() } else { none }
}

pub fn Ledger.note_files(edit self, take found: List<Keepsake>) { @saved = found }

pub fn Ledger.note_saved(edit self, keepsake: Keepsake) {
  @unsaved.retain(it => it != keepsake)
  @saved.push(keepsake)
  if @unsaved.is_empty() { @aliases = Aliases() }
}

pub fn Ledger.note_deleted(edit self, keepsake: Keepsake) {
  @saved.retain(it => it != keepsake)
  @retired.retain(it => it != keepsake)
}
