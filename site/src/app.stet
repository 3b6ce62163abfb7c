// Wagons on Film: a puzzle in which wagons roll whichever way their spokes appear to turn.
import icons { Icon }
import ./studio
import ./views/camera { Camera }
import ./views/cinema { Cinema }
import ./views/program { Program }
import ./views/stage { Stage }
import ./views/strip { Strip }
import ./views/wheels { Wheels }

view Page() {
  var shows_program = false

  <div class="studio dark">
    <header>
      <h1>"Wagons " <i>"on"</i> " Film"</h1>
      <button class="ghost" on.click={@shows_program = true}>
        <Icon name={icons.clapperboard}/> "Scenes"
      </button>
    </header>
    <main>
      <div class="set">
        <hgroup>
          <h2><small>{studio.slate.label()}</small> " {studio.film.scene.title}"</h2>
          <p>{studio.film.scene.tip}</p>
        </hgroup>
        <Stage/>
        <Strip/>
      </div>
      <div class="desk">
        <Camera/>
        <Wheels/>
      </div>
    </main>
    if @shows_program { <Program on.close={@shows_program = false}/> }
    if not studio.showing.is_empty() { <Cinema films={studio.showing}/> }
  </div>
}
