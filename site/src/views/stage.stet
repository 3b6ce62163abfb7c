// The large picture of the town.
import browser
import ../paint/lens { Pen }
import ../paint/picture
import ../rules/words
import ../studio

pub view Stage() {
  var canvas_pen: Pen? = none

  task paint {
    restart on @canvas_pen is none, studio.film, studio.poses, studio.preview

    pen = @canvas_pen else return
    lens.start_picture(pen)
    picture.draw_scene(pen, studio.film.scene, studio.poses, next: studio.preview)
  }

  <div class="stage">
    <canvas
      id="town"
      width="1920"
      height="1200"
      role="img"
      aria-label={words.town_summary(studio.film)}
      on.mount={@canvas_pen = element.get_context("2d")}
    ></canvas>
  </div>
}
