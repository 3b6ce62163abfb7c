// A canvas to paint on. The browser wipes it when its graphics restart.
import browser
import ../paint/lens { Pen }

pub helper easel() {
  pub var pen: Pen? = none

  // How many times the canvas has been blank and ready. Whatever paints it has to restart on this.
  pub var blanks = 0

  // This is for the canvas's `on.mount`.
  pub fn set_up(canvas: HTMLCanvasElement) {
    @pen = canvas.get_context("2d")
    @blanks += 1
    canvas.on_contextrestored(_ => @blanks += 1)
  }
}
