// What Copy link does, in the movie and in the workshop.
import widgets/toasts

// The player is told `if_copied` or `if_refused`, after a word on which it was.
pub fn copy_link(link: Str, if_copied: Str, if_refused: Str) {
  if await Clipboard.write(link) {
    toasts.show("Copied. {if_copied}", kind: :success)
  } else {
    toasts.show("This browser wouldn't copy it. {if_refused}", kind: :error)
  }
}
