// The keyboard's shortcuts.
import widgets/shortcuts { Command }
import ./hints
import ./rules/wheel { Gap }
import ./studio

pub type Shortcut = shorter | longer | shoot | undo | retake | hint

pub const commands: List<Command<Shortcut>> = [
  Command { id: :shorter, label: "Shorter gap", keys: "left" },
  Command { id: :longer, label: "Longer gap", keys: "right" },
  Command { id: :shoot, label: "Shoot a frame", keys: "s" },
  Command { id: :undo, label: "Undo a frame", keys: "z" },
  Command { id: :retake, label: "Retake the scene", keys: "r" },
  Command { id: :hint, label: "Ask for a hint", keys: "h" },
]

var listener = shortcuts.Listener()

pub fn press(event: KeyEvent) {
  if event.key.to_int() is some(digit) and not (event.ctrl or event.meta or event.alt) {
    dial(digit)
    return
  }

  shortcut = @listener.press(event, commands) else return
  match shortcut {
    :shorter => dial(studio.gap - 1)
    :longer => dial(studio.gap + 1)
    :shoot => if not event.repeat { studio.shoot() }
    :undo => studio.undo()
    :retake => studio.cut_to(0)
    :hint => hints.ask()
  }
}

// The focus follows the gap, so that Enter shoots it, and a screen reader says it.
fn dial(number: Int) {
  gap = Gap.of(number) else return
  studio.choose_gap(gap)
  Window.focus("gap-{gap}")
}
