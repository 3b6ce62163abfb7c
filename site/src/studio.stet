// The scene that's being shot. The address is the only record of the scene and its film, so a
// reload loses nothing, and a link shows a friend the same film.
import browser
import router
import storage
import ./overlay
import ./paint/poses { rolling_milliseconds, rolling_poses, still_poses }
import ./renaming
import ./rules/archive { Archive, Reel }
import ./rules/film { Film }
import ./rules/slate { SceneNumber, Slate, film_code, follow_link, read_film }
import ./rules/solver { Hint }
import ./rules/traffic { Roll }
import ./rules/wheel { Gap }
import ./shelf
import ./sound

// The slot is there as soon as the page opens, and other tabs hear of it. But it's one text, which
// a crash, damage or another tab's save can spoil. So each best film is also kept as an empty file
// with its reel's name, and none of those is ever removed.
live saved = storage.slot("archive", Archive())
const reel_folder = "reels/"
var reels = List<Reel>()

pub live archive = @saved.value.with_reels(@reels)

// The scene for an address that names none. It's settled as the page opens, so that it can't change
// under the player.
var first_scene = @archive.first_unfinished()

task read_reels {
  // If the browser refuses access to files, the slot is all that there is.
  files = await Storage.files(reel_folder) else return
  @reels += files.filter_map(((key, _)) => Reel.parse(try key.strip_prefix(reel_folder)))
  @first_scene = @archive.first_unfinished()
}

live destination =
  follow_link(router.query("scene") else "", router.query("film") else "", @first_scene)

pub live slate = @destination.slate
pub live is_astray = @destination.is_astray

live scene = @slate.scene()
pub live film = read_film(@scene, @destination.code)

pub var gap: Gap = 1

// The film that was just shot, while its last frame plays out, and how far through that is.
data Playback { film: Film, progress: F64 = 0.0 }

var playback: Playback? = none

// A playback is ignored once the film has changed under it, as by an undo or the Back button.
live progress = if @playback is some(playing) and playing.film == @film {
  some(playing.progress)
} else {
  none
}

pub live is_rolling = @progress is not none

pub live poses = if @progress is some(part) and @film.frames.last() is some(frame) {
  rolling_poses(@scene, frame.roll, part)
} else {
  still_poses(@scene, @film.town())
}

pub live preview: Roll? = if @film.can_shoot() and not @is_rolling {
  @film.preview(@gap)
} else {
  none
}

// The last hint, which is only shown while the film is the one that it was given for.
var last_hint: (Film, Hint)? = none

pub live hint: Hint? = if @last_hint is some((asked_of, answer)) and asked_of == @film {
  answer
} else {
  none
}

pub fn ask_for_hint() {
  answer = solver.hint(@film) else return
  @last_hint = (@film, answer)
  if answer is :try_gap(suggested) { @gap = suggested }
}

pub fn choose_gap(chosen: Gap) { @gap = chosen }

pub fn address_of(scene: Str, film: Str) -> Href { "?scene={scene}&film={film}" }

// It has only the scene and the film, whatever else is in the address.
pub fn link(named: Slate, code: Str) -> Text {
  "{window.origin}{window.location.pathname}{address_of(named.code(), code)}"
}

// A finished film stays behind in the history, where Back finds it. Other trials are written over.
fn keep(changed: Film) {
  if changed == @film { return }
  overlay.forget()
  address = address_of(@slate.code(), film_code(changed))
  if @film.is_finished() { router.step(address) } else { router.replace(address) }
}

// A press is ignored while the wagons roll, so that a double click doesn't use two frames.
pub fn shoot() {
  roll = @preview else return
  var longer = copy @film
  if not longer.shoot(@gap) { return }
  shot_slate = @slate
  keep(longer)
  if longer.is_finished() {
    match shot_slate {
      :numbered(number) => offer_to_archive(number, longer)
      :homemade(made) => shelf.offer(made, longer)
      :improvised(_) => {}
    }
  }

  sound.shutter()
  play_out(longer, rolling_milliseconds(roll))
}

// A claim in app.stet says that nothing else writes the archive.
action offer_to_archive(number: SceneNumber, finished: Film) {
  overlap if running

  @saved.change(it => it.offer(number, finished))

  // This takes in any film that's only in the slot, as when its file couldn't be written.
  for reel in @archive.reels().filter(it => not @reels.has(it)) {
    if await Storage.set_file(reel_folder + reel.name(), File([""], "reel")) { @reels.push(reel) }
  }
}

action play_out(shot: Film, milliseconds: F64) {
  restart if running

  @playback = Playback { film: shot }
  start = await Window.next_frame()
  loop {
    elapsed = await Window.next_frame() - start
    if elapsed >= milliseconds { break }
    @playback = Playback { film: shot, progress: elapsed / milliseconds }
  }

  @playback = none
  if shot == @film and shot.is_finished() { sound.fanfare() }
}

pub fn cut_to(kept: Size) {
  var shorter = copy @film
  shorter.cut_to(kept)
  keep(shorter)
}

pub fn undo() { cut_to(max(@film.frames.size - 1, 0)) }

// Opens a scene with a blank film. One Back returns to the scene and film that were left.
pub fn start(chosen: Slate) {
  // If this was a renamed scene's title, its address would be sent straight on to the new one.
  renaming.release(chosen.code())
  address: Href = "?scene={chosen.code()}"
  if overlay.current is none {
    router.push(address)
  } else {
    // The new scene takes over the overlay's step, and starts at the top as it would after a push.
    router.replace(address)
    window.scroll_to(0, 0)
  }
}

// The scene that's already open keeps its film.
pub fn open(chosen: Slate) {
  if chosen != @slate { start(chosen) } else if overlay.current is not none { overlay.close() }
}

pub fn open_next() { open(@slate.next(@archive.first_unfinished())) }
