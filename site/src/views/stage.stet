// The large picture of the town.
import browser
import ../paint/lens { Pen }
import ../paint/picture
import ../rules/words
import ../studio

pub view Stage() {
  var pen: Pen? = none

  task paint {
    run while @pen is not none
    restart on studio.film, studio.poses, studio.preview

    if @pen is some(pen) {
      lens.start_picture(pen)
      picture.draw_scene(pen, studio.film.scene, studio.poses, next: studio.preview)
    }
  }

  <div class="stage">
    <canvas
      id="town"
      width="1920"
      height="1200"
      role="img"
      aria-label={words.town_summary(studio.film)}
      on.mount={@pen = element.get_context("2d")}
    ></canvas>
  </div>
}
