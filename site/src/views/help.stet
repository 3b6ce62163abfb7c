// The rules, with a wheel to try them on.
import widgets/dialog
import widgets/shortcuts
import ../keys
import ../overlay
import ../rules/wheel { Gap, Wheel, longest_gap }
import ../rules/words
import ./dialog_header { DialogHeader }
import ./wheels { CloseUps }

const sample = Wheel { spokes: 6, speed: 1 }

pub view Help() {
  var gap: Gap = 9

  <dialog.Dialog class="help" aria-label="How it works" on.close={overlay.close()}>
    <DialogHeader><h2>"How it works"</h2></DialogHeader>
    <p>
      "In old films a wheel can seem to spin backward, because each spoke nearly reaches the next "
      "one's place between frames. These wagons believe the camera."
    </p>
    <div class="demo">
      <figure>
        <CloseUps role={:ada} wheel={sample} gap={@gap}/>
        <figcaption><span>"Really"</span><span>"On film"</span></figcaption>
      </figure>
      <div class="stack">
        <p>
          "A rim has 60 steps, so these six spokes are 10 steps apart. This wheel turns one step a tick."
        </p>
        <label>
          "Gap between frames" <input type="range" min="1" max={longest_gap} value={edit @gap}/>
        </label>
        <output>"Gap {@gap}. {words.illusion(sample, @gap)}"</output>
      </div>
    </div>
    <ul>
      <li><b>"Park every wagon on its mark"</b> ", all at once, before the film runs out."</li>
      <li>
        <b>"A wagon rolls a square for each step that its wheel seems to turn."</b>
        " That's the smallest turn, forward (+) or back (−), that gives the same picture of the spokes."
      </li>
      <li><b>"A tie leaves it still."</b> " That's when the spokes land exactly halfway."</li>
      <li>
        <b>"Wagons stop before they collide,"</b>
        " and go on if the way clears. Two that reach a square together both stay out of it."
      </li>
      <li><b>"The ghosts never lie."</b> " Each stands where its wagon will really stop."</li>
      <li>
        <b>"Cut a finished film by mistake?"</b>
        " Your browser's Back button restores it, even if you've shot new frames since."
      </li>
      <li>
        <b>"Set a friend your own puzzle."</b>
        " Make a scene, in Scenes, opens a workshop that checks it can be finished and gives you its link."
      </li>
    </ul>
    <details>
      <summary>"Keys"</summary>
      <p>"The digits 1 to 9 choose a gap, and then Enter shoots it."</p>
      <shortcuts.Sheet commands={keys.commands}/>
    </details>
  </dialog.Dialog>
}
