// The controls that choose a gap and shoot a frame.
import icons { Icon }
import ../address
import ../overlay
import ../playback
import ../rules/scene { role_of }
import ../rules/wheel { Gap, all_gaps }
import ../rules/words
import ../studio
import ./cuts { Cuts }

pub view Camera() {
  <form class="camera" on.submit={studio.shoot()}>
    <h2>
      if address.film.is_finished() {
        "That's a wrap!"
      } else {
        "Choose the gap before the next frame"
      }
    </h2>
    <div class="dial" role="radiogroup" aria-label="Gap">
      <div class="needs">
        <b>"Gap, in ticks"</b>
        for i in 0..address.film.scene.wagons.size {
          <span class="need">
            <strong class="{role_of(i).name}">{role_of(i).title}</strong>
            " {words.need(address.film, i)}"
          </span>
        }
      </div>
      for gap in all_gaps() { <GapChoice gap={gap}/> }
    </div>
    <p class="legend">
      <span class="short" aria-hidden="true"></span>
      "Stopped short, by a fence or another wagon"
    </p>
    if address.film.is_finished() and not playback.is_rolling {
      <Wrap/>
    } else {
      <button class="primary" disabled={not address.film.can_shoot()}>
        <Icon name={icons.video}/>
        "Shoot at gap {studio.gap}"
      </button>
    }
    <Cuts/>
  </form>
}

// What there is to do once the scene is finished.
view Wrap() {
  <div class="wrap">
    <button
      type="button"
      class="primary"
      autofocus
      on.click={overlay.open(:cinema([address.film]))}
    >
      <Icon name={icons.projector}/> "Watch the movie"
    </button>
    <button type="button" on.click={studio.open_next()}>
      "Next scene" <Icon name={icons.arrow_right}/>
    </button>
  </div>
}

// A gap, above the turn that each wheel would seem to make.
view GapChoice(gap: Gap) {
  live roll = address.film.preview(gap)

  <label class="gap">
    <input
      type="radio"
      name="gap"
      id="gap-{gap}"
      aria-label="Gap {gap}"
      aria-description={words.stopped_short(@roll)}
      checked={studio.gap == gap}
      on.change={studio.choose_gap(gap)}
    />
    <b>"{gap}"</b>
    for i, wagon in address.film.scene.wagons key i {
      <span class="turn {role_of(i).name}" class.short={@roll.stopped_by(i) is not none}>
        {words.seeming_turn(wagon.wheel, gap)}
      </span>
    }
  </label>
}
