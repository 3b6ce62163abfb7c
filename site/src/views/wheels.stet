// Each wagon's wheel, and what the chosen gap does to it.
import browser
import ../address
import ../paint/wheels { draw_close_ups }
import ../rules/scene { Role, role_of }
import ../rules/wheel { Gap, Wheel }
import ../rules/words
import ../studio
import ./easel { easel }

pub view Wheels() {
  <section class="wheels" aria-label="Wheels">
    <div class="captions" aria-hidden="true"><span>"Really"</span><span>"On film"</span></div>
    for i, wagon in address.film.scene.wagons key i {
      <div class="wheel">
        <CloseUps role={role_of(i)} wheel={wagon.wheel} gap={studio.gap}/>
        <div>
          <p class="build">
            <strong class="{role_of(i).name}">{role_of(i).title}</strong>
            " {wagon.wheel.spokes} spokes, speed {wagon.wheel.speed}"
          </p>
          <p class="illusion">{words.illusion(wagon.wheel, studio.gap)}</p>
          <p class="outcome">
            if studio.preview is some(roll) { {words.outcome(address.film.scene, roll, i)} }
          </p>
        </div>
      </div>
    }
  </section>
}

pub view CloseUps(role: Role, wheel: Wheel, gap: Gap) {
  live canvas = easel()

  task project {
    restart on @canvas.blanks, role, wheel, gap

    pen = @canvas.pen else return
    var frame: Size = 0
    loop {
      draw_close_ups(pen, role, wheel, gap, frame)
      if Window.matches_media("(prefers-reduced-motion: reduce)") { return }
      await sleep(100ms)
      frame += 1
    }
  }

  <canvas
    class="close-ups"
    width="480"
    height="240"
    aria-hidden="true"
    on.mount={@canvas.set_up(element)}
  ></canvas>
}
