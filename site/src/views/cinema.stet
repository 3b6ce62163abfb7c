// The picture house, where finished films are shown.
import browser
import icons { Icon }
import widgets/dialog
import ../address
import ../movie/screen { draw_clip, picture_milliseconds }
import ../movie/script { clip_at, script_for }
import ../movie/tune
import ../overlay
import ../rules/film { Film }
import ../rules/slate { film_code }
import ../sound
import ../studio
import ./clipboard { copy_link }
import ./easel { easel }
import ./sound_switch { SoundSwitch }

const pictures_per_beat = 3

// One of the movie's pictures, the clip that it's in, and how many milliseconds into that it comes.
data Picture { number: Size = 0, clip: Int = 0, time: F64 = 0.0 }

pub view Cinema(films: List<Film>) {
  live canvas = easel()
  live clips = script_for(films)
  var showings = 0
  var shown = Picture {}

  // This is apart from `project`, so that a wiped screen gets its picture back, even at the end.
  task paint {
    restart on @canvas.blanks, @shown

    pen = @canvas.pen else return
    is_steady = Window.matches_media("(prefers-reduced-motion: reduce)")
    draw_clip(pen, @clips[@shown.clip], @shown.time, @shown.number, is_steady)
  }

  task project {
    restart on @showings

    var picture: Size = 0
    var shown_at = 0.0
    while clip_at(@clips, F64(picture) * picture_milliseconds) is some((clip, time)) {
      @shown = Picture { number: picture, clip, time }
      if picture % pictures_per_beat == 0 {
        sound.piano(tune.notes_on(picture / pictures_per_beat))
      }

      shown_at = await next_picture(shown_at)
      picture += 1
    }

    sound.piano(tune.last_chord, seconds: 2.0)
  }

  <dialog.Dialog class="cinema" aria-label="The movie" on.close={overlay.close()}>
    <div class="theater">
      <div class="screen">
        <canvas
          id="screen"
          width="1600"
          height="1000"
          role="img"
          aria-label={@clips[@shown.clip].description()}
          on.mount={@canvas.set_up(element)}
        ></canvas>
      </div>
    </div>
    <div class="row lobby">
      <SoundSwitch/>
      <button class="ghost" on.click={@showings += 1}>
        <Icon name={icons.rotate_ccw}/> "Play again"
      </button>
      <button class="ghost" on.click={overlay.close()}><Icon name={icons.x}/> "Close"</button>
      if films == [address.film] {
        <button class="ghost" on.click={await share()}>
          <Icon name={icons.link}/> "Copy link"
        </button>
        <button class="primary" autofocus on.click={studio.open_next()}>
          "Next scene" <Icon name={icons.arrow_right}/>
        </button>
      }
    </div>
  </dialog.Dialog>
}

fn share() {
  await copy_link(
    address.link(address.slate, film_code(address.film)),
    if_copied: "Whoever opens the link can watch this movie.",
    if_refused: "The page's own address is the link.",
  )
}

// Waits until the next picture is due, and returns that time. If the screen falls behind, the movie
// slows down, since skipping a picture would spoil the wheels' illusion.
fn next_picture(last_due: F64) -> F64 {
  due = last_due + picture_milliseconds
  loop {
    now = await Window.next_frame()
    if now >= due {
      return if now - due > picture_milliseconds { now } else { due }
    }
  }
}
