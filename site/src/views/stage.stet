// The large picture of the town.
import browser
import ../address
import ../paint/lens
import ../paint/picture
import ../playback
import ../rules/words
import ../studio
import ./easel { easel }

pub view Stage() {
  live canvas = easel()

  task paint {
    restart on @canvas.blanks, address.film, playback.poses, studio.preview

    pen = @canvas.pen else return
    lens.start_picture(pen)
    picture.draw_scene(pen, address.film.scene, playback.poses, next: studio.preview)
  }

  <div class="stage">
    <canvas
      id="town"
      width="1920"
      height="1200"
      role="img"
      aria-label={words.town_summary(address.film)}
      on.mount={@canvas.set_up(element)}
    ></canvas>
  </div>
}
