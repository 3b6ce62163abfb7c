import browser
import ./paint/lens
import ./paint/picture
import ./rules/scenes { scenes }

fn paint(canvas: HTMLCanvasElement) {
  pen = canvas.get_context("2d") else return
  lens.start_picture(pen)
  picture.draw_scene(pen, scenes[11], picture.still_poses(scenes[11].opening))
}

view Page() {
  <main>
    <h1>"Wagons on Film"</h1>
    <canvas
      width="1600"
      height="1000"
      style.width="800px"
      role="img"
      aria-label="The town"
      on.mount={paint(element)}
    ></canvas>
  </main>
}
