// The list of scenes, with how well each has been shot.
import icons { Icon }
import widgets/dialog
import ../overlay
import ../rules/archive { scene_numbers }
import ../rules/improvise { seed_count }
import ../rules/scene { role_of }
import ../rules/scenes { scenes }
import ../rules/slate { SceneNumber }
import ../studio

pub view Program() {
  live finished = studio.archive.finished_films()
  live at_par = @finished.count(film => film.is_at_par())

  <dialog.Dialog class="program" aria-label="Scenes" on.close={overlay.close()}>
    <header>
      <hgroup>
        <h2>"Scenes"</h2>
        <p class="tally">
          "{@finished.size} of {scenes.size} finished, {@at_par} in the fewest frames"
        </p>
      </hgroup>
      <button class="ghost icon" aria-label="Close" on.click={overlay.close()}>
        <Icon name={icons.x}/>
      </button>
    </header>
    <ol>
      for number in scene_numbers() {
        <li>
          <SceneButton number={number} on.open={studio.open(:numbered(number))}/>
        </li>
      }
    </ol>
    <div class="row">
      <button on.click={studio.open(:improvised(1 + Random.below(seed_count)))}>
        <Icon name={icons.dices}/> "Improvise a scene"
      </button>
      <button on.click={overlay.open(:workshop)}><Icon name={icons.hammer}/> "Make a scene"</button>
      <button disabled={@finished.is_empty()} on.click={overlay.open(:cinema(@finished))}>
        <Icon name={icons.projector}/> "Watch all my scenes"
      </button>
    </div>
  </dialog.Dialog>
}

view SceneButton(number: SceneNumber, on.open) {
  live scene = scenes[number - 1]
  live best = studio.archive.best(number)
  live is_current = studio.slate == :numbered(number)

  <button
    class="plain scene"
    aria-current={if @is_current { "true" }}
    autofocus={@is_current}
    on.click={on.open()}
  >
    <span class="title">"{number}. {@scene.title}"</span>
    <span class="cast" aria-hidden="true">
      for i in 0..@scene.wagons.size { <b class="{role_of(i).name}">{role_of(i).initial}</b> }
    </span>
    <small class="record" class.earned={@best is not none}>
      match @best {
        some(
          film
        ) => "{if film.is_at_par() { "★" } else { "✓" }} {film.frames.size.with_noun("frame", "frames")}"
        none => "Not finished"
      }
    </small>
  </button>
}
