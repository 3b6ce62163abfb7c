// The codes that renamed scenes used to have. A title is part of a scene's code, so each renaming
// leaves one behind.

data Alias { former: Text, current: Text }

// They're listed oldest first. A title can be used again, so two scenes may have had one code.
pub type Aliases { known: List<Alias> = [] }

pub fn Aliases.new() -> Aliases { Aliases {} }

// However often a scene is renamed, each of its former codes leads straight to the current one.
pub fn Aliases.note_renaming(edit self, from: Str, to: Str) {
  for edit alias in @known {
    if alias.current == from { alias.current = to }
  }

  @known.push(Alias { former: from, current: to })
}

// Where the last scene to give up this code is now, or none if no scene has given it up.
pub fn Aliases.current_code(self, former: Str) -> Text? {
  @known.last_where(it => it.former == former)?.current
}

// This code no longer leads anywhere.
pub fn Aliases.release(edit self, former: Str) { @known.retain(it => it.former != former) }

// No code leads to this scene any longer.
pub fn Aliases.forget_scene(edit self, current: Str) { @known.retain(it => it.current != current) }
