// What a tab knows of the keepsakes' files, and which it has still to write or delete.
import ./keepsakes { Keepsake, renaming }

pub type Ledger {
  saved: List<Keepsake> = [],
  // These show at once. One that the browser refuses is tried again with the next.
  unsaved: List<Keepsake> = [],
  // A renaming hides these at once. Their files stay until those that replace them are saved, so
  // that a refusal or a crash can't lose the scene.
  pub readonly superseded: List<Keepsake> = [],
}

pub fn Ledger.new() -> Ledger { Ledger {} }

pub fn Ledger.kept(self) -> List<Keepsake> {
  (@saved + @unsaved).filter(it => not @superseded.has(it))
}

pub fn Ledger.keep(edit self, newest: [Keepsake]) {
  @superseded.retain(it => not newest.has(it))
  @unsaved += newest
}

pub fn Ledger.rename(edit self, from: Str, to: Str) {
  change = renaming(@kept(), from, to)
  @unsaved.retain(it => not change.superseded.has(it))
  @superseded += change.superseded
  @keep(change.added)
}

pub fn Ledger.drop_unsaved(edit self, scene: Str) { @unsaved.retain(it => it.scene() != scene) }

// Returns the files to delete.
pub fn Ledger.remove(self, scene: Str) -> List<Keepsake> {
  @kept().filter(it => it.scene() == scene)
}

pub fn Ledger.next_to_save(self) -> Keepsake? { @unsaved.first() }

// There's none while anything needs saving, since that may be a renaming.
pub fn Ledger.next_to_delete(self) -> Keepsake? {
  if @unsaved.is_empty() { @superseded.first() } else { none }
}

pub fn Ledger.note_files(edit self, take found: List<Keepsake>) { @saved = found }

pub fn Ledger.note_saved(edit self, keepsake: Keepsake) {
  @unsaved.retain(it => it != keepsake)
  @saved.push(keepsake)
}

pub fn Ledger.note_deleted(edit self, keepsake: Keepsake) {
  @saved.retain(it => it != keepsake)
  @superseded.retain(it => it != keepsake)
}
