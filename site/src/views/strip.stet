// The strip of film: the opening frame, those that have been shot, and those still blank.
import browser
import ../address
import ../paint/lens { start_picture }
import ../paint/picture { draw_scene }
import ../paint/poses { still_poses }
import ../rules/scene { Scene }
import ../rules/town { Town }
import ../studio
import ./easel { easel }

pub view Strip() {
  live film = address.film

  <ol class="strip" aria-label="Film">
    <Still scene={@film.scene} town={@film.scene.opening} number={0} caption="start"/>
    for i, frame in @film.frames key i {
      <Still scene={@film.scene} town={frame.roll.end()} number={i + 1} caption="gap {frame.gap}"/>
    }
    for number in @film.frames.size + 1..=@film.scene.frames() {
      <li class="blank">
        if number > @film.scene.par { "spare" } else { "{number}" }
      </li>
    }
  </ol>
}

view Still(scene: Scene, town: Town, number: Size, caption: Text) {
  live canvas = easel()

  task develop {
    restart on @canvas.blanks, scene, town

    pen = @canvas.pen else return
    start_picture(pen)
    draw_scene(pen, scene, still_poses(scene, town), has_props: false)
  }

  <li>
    <button
      class="plain"
      aria-label={
        if number == 0 { "Cut back to the start" } else { "Cut back to frame {number}, {caption}" }
      }
      disabled={number == address.film.frames.size}
      on.click={studio.cut_to(number)}
    >
      <canvas
        width="320"
        height="200"
        aria-hidden="true"
        on.mount={@canvas.set_up(element)}
      ></canvas>
      <span class="caption">{caption}</span>
    </button>
  </li>
}
