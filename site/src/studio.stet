// What the player does on the set: chooses a gap, shoots a frame, cuts the film, or opens a scene.
import ./address
import ./best_films
import ./overlay
import ./playback
import ./renaming
import ./rules/slate { Slate }
import ./rules/traffic { Roll }
import ./rules/wheel { Gap }
import ./shelf
import ./sound

pub var gap: Gap = 1

pub live preview: Roll? = if address.film.can_shoot() and not playback.is_rolling {
  address.film.preview(@gap)
} else {
  none
}

pub fn choose_gap(chosen: Gap) { @gap = chosen }

// A press is ignored while the wagons roll, so that a double click doesn't use two frames.
pub fn shoot() {
  roll = @preview else return
  var longer = copy address.film
  if not longer.shoot(@gap) { return }
  shot_slate = address.slate
  address.write_film(longer)
  if longer.is_finished() {
    match shot_slate {
      :numbered(number) => best_films.offer(number, longer)
      :homemade(made) => shelf.offer(made, longer)
      :improvised(_) => {}
    }
  }

  sound.shutter()
  playback.play(longer, roll)
}

pub fn cut_to(kept: Size) {
  var shorter = copy address.film
  shorter.cut_to(kept)
  address.write_film(shorter)
}

pub fn undo() { cut_to(max(address.film.frames.size - 1, 0)) }

// Opens a scene with a blank film.
pub fn start(chosen: Slate) {
  // If a renamed scene used to have this code, the address would be sent straight on to that scene.
  renaming.release(chosen.code())
  address.write_scene(chosen)
}

// The scene that's already open keeps its film.
pub fn open(chosen: Slate) {
  if chosen != address.slate {
    start(chosen)
  } else if overlay.current is not none {
    overlay.close()
  }
}

pub fn open_next() {
  open(address.slate.next(best_films.archive.first_unfinished()))
}
