// Wagons on Film: a puzzle in which wagons roll whichever way their spokes appear to turn.
import icons { Icon }
import widgets/dialog
import widgets/toasts
import ./address
import ./best_films
import ./empty_step  // Nothing calls it, but its tasks start with the page.
import ./keys
import ./overlay
import ./shelf
import ./sound
import ./speaker { Speaker, WebAudio }
import ./views/camera { Camera }
import ./views/cinema { Cinema }
import ./views/help { Help }
import ./views/program { Program }
import ./views/sound_switch { SoundSwitch }
import ./views/stage { Stage }
import ./views/strip { Strip }
import ./views/wheels { Wheels }
import ./views/workshop { Workshop }

// No handler can go round the archive's rule, and so lose a best film.
claim never uses Storage.set except [
  best_films.offer,
  sound.toggle,
  shelf.save,
  shelf.delete_retired,
  shelf.remove,
]

// No note can go round the sound's switch. package.stet keeps the browser's audio to the speaker.
claim never uses Speaker.play except [sound.tone]

with Speaker = WebAudio {}

view Page() {
  <div class="studio dark" on.keydown={keys.press(event)}>
    <Masthead/>
    if address.is_astray {
      <p class="alert warning" role="alert">
        "That link doesn't lead to a scene, so here's another."
      </p>
    }
    <main>
      <div class="set">
        <hgroup>
          <h2><small>{address.slate.label()}</small> " {address.film.scene.title}"</h2>
          <p>{address.film.scene.tip}</p>
        </hgroup>
        <Stage/>
        <Strip/>
      </div>
      <div class="desk">
        <Camera/>
        <Wheels/>
      </div>
    </main>
    match overlay.current {
      some(:program) => <Program/>
      some(:workshop) => <Workshop key={address.slate.code()}/>
      some(:help) => <Help/>
      some(:cinema(films)) => <Cinema films={films}/>
      none => {}
    }
    <dialog.ConfirmDialog/>
    <toasts.ToastList/>
  </div>
}

view Masthead() {
  <header>
    <h1>"Wagons " <i>"on"</i> " Film"</h1>
    <p class="motto">"The wagons believe the camera."</p>
    <button class="ghost" aria-label="Scenes" on.click={overlay.open(:program)}>
      <Icon name={icons.clapperboard}/> <span class="wide-only">"Scenes"</span>
    </button>
    <button class="ghost" aria-label="How it works" on.click={overlay.open(:help)}>
      <Icon name={icons.circle_question_mark}/> <span class="wide-only">"How it works"</span>
    </button>
    <SoundSwitch/>
  </header>
}
