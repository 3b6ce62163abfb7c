// Plays out the roll of a frame that has just been shot, and says where the wagons are meanwhile.
import ./address
import ./paint/poses { rolling_milliseconds, rolling_poses, still_poses }
import ./rules/film { Film }
import ./rules/traffic { Roll }
import ./sound

// The film that was just shot, while its last frame plays out, and how far through that is.
data Playback { film: Film, progress: F64 = 0.0 }

var latest: Playback? = none

// A playback is ignored once the film has changed under it, as by an undo or the Back button.
live progress = if @latest is some(playing) and playing.film == address.film {
  some(playing.progress)
} else {
  none
}

pub live is_rolling = @progress is not none

pub live poses = if @progress is some(part) and address.film.frames.last() is some(frame) {
  rolling_poses(address.film.scene, frame.roll, part)
} else {
  still_poses(address.film.scene, address.film.town())
}

// `roll` is the film's last.
pub action play(shot: Film, roll: Roll) {
  restart if running

  milliseconds = rolling_milliseconds(roll)
  @latest = Playback { film: shot }
  start = await Window.next_frame()
  loop {
    elapsed = await Window.next_frame() - start
    if elapsed >= milliseconds { break }
    @latest = Playback { film: shot, progress: elapsed / milliseconds }
  }

  @latest = none
  if shot == address.film and shot.is_finished() { sound.fanfare() }
}
