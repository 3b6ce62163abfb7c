// The scene that's being shot. The address is the only record of the scene and its film, so a
// reload loses nothing, and a link shows a friend the same film.
import browser
import ./address
import ./best_films
import ./overlay
import ./paint/poses { rolling_milliseconds, rolling_poses, still_poses }
import ./renaming
import ./rules/film { Film }
import ./rules/slate { Slate }
import ./rules/solver { Hint }
import ./rules/traffic { Roll }
import ./rules/wheel { Gap }
import ./shelf
import ./sound

pub var gap: Gap = 1

// The film that was just shot, while its last frame plays out, and how far through that is.
data Playback { film: Film, progress: F64 = 0.0 }

var playback: Playback? = none

// A playback is ignored once the film has changed under it, as by an undo or the Back button.
live progress = if @playback is some(playing) and playing.film == address.film {
  some(playing.progress)
} else {
  none
}

pub live is_rolling = @progress is not none

pub live poses = if @progress is some(part) and address.film.frames.last() is some(frame) {
  rolling_poses(address.film.scene, frame.roll, part)
} else {
  still_poses(address.film.scene, address.film.town())
}

pub live preview: Roll? = if address.film.can_shoot() and not @is_rolling {
  address.film.preview(@gap)
} else {
  none
}

// The last hint, which is only shown while the film is the one that it was given for.
var last_hint: (Film, Hint)? = none

pub live hint: Hint? = if @last_hint is some((asked_of, answer)) and asked_of == address.film {
  answer
} else {
  none
}

pub fn ask_for_hint() {
  answer = solver.hint(address.film) else return
  @last_hint = (address.film, answer)
  if answer is :try_gap(suggested) { @gap = suggested }
}

pub fn choose_gap(chosen: Gap) { @gap = chosen }

// A press is ignored while the wagons roll, so that a double click doesn't use two frames.
pub fn shoot() {
  roll = @preview else return
  var longer = copy address.film
  if not longer.shoot(@gap) { return }
  shot_slate = address.slate
  address.write_film(longer)
  if longer.is_finished() {
    match shot_slate {
      :numbered(number) => best_films.offer(number, longer)
      :homemade(made) => shelf.offer(made, longer)
      :improvised(_) => {}
    }
  }

  sound.shutter()
  play_out(longer, rolling_milliseconds(roll))
}

action play_out(shot: Film, milliseconds: F64) {
  restart if running

  @playback = Playback { film: shot }
  start = await Window.next_frame()
  loop {
    elapsed = await Window.next_frame() - start
    if elapsed >= milliseconds { break }
    @playback = Playback { film: shot, progress: elapsed / milliseconds }
  }

  @playback = none
  if shot == address.film and shot.is_finished() { sound.fanfare() }
}

pub fn cut_to(kept: Size) {
  var shorter = copy address.film
  shorter.cut_to(kept)
  address.write_film(shorter)
}

pub fn undo() { cut_to(max(address.film.frames.size - 1, 0)) }

// Opens a scene with a blank film.
pub fn start(chosen: Slate) {
  // If this was a renamed scene's title, its address would be sent straight on to the new one.
  renaming.release(chosen.code())
  address.write_scene(chosen)
}

// The scene that's already open keeps its film.
pub fn open(chosen: Slate) {
  if chosen != address.slate {
    start(chosen)
  } else if overlay.current is not none {
    overlay.close()
  }
}

pub fn open_next() {
  open(address.slate.next(best_films.archive.first_unfinished()))
}
