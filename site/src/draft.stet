// What's being made in the workshop. Each scene has a draft of its own, which starts as a copy of
// it and lasts until the page is reloaded.
import ./address
import ./rules/design { Design, longest_title, title_from }
import ./rules/homemade { Homemade }
import ./rules/layout { Layout }

data Draft { title: Text, layout: Layout }

// The keys are the scenes' codes.
var drafts = Map<Text, Draft>()

live current = @drafts.get(address.slate.code())
  else Draft { title: address.film.scene.title, layout: Layout.copying(address.film.scene) }

// This is as it was typed, so it may be blank.
pub live title = @current.title
pub live layout = @current.layout

pub fn retitle(typed: Str) {
  @drafts[address.slate.code()] = Draft { ..@current, title: typed.first_chars(longest_title) }
}

pub fn change(make_change: fn(edit Layout)) {
  var changed = copy @current
  make_change(edit changed.layout)
  @drafts[address.slate.code()] = changed
}

// A draft goes with its scene, and takes the new title unless it has been given another.
pub fn rename(from: Homemade, to: Homemade) {
  var moved = @drafts.swap_remove(from.design.code()) else return
  if moved.title == from.design.title { moved.title = to.design.title }
  @drafts[to.design.code()] = moved
}

// Returns none if it isn't playable.
pub fn finished() -> Homemade? {
  Homemade.checked(Design { title: title_from(@title), layout: @layout })
}
