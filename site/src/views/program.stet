// The list of scenes, with how well each has been shot.
import icons { Icon }
import widgets/dialog
import ../address
import ../best_films
import ../overlay
import ../rules/archive { scene_numbers }
import ../rules/film { Film }
import ../rules/improvise { seed_count }
import ../rules/keepsakes { Entry, entries }
import ../rules/scene { role_of }
import ../rules/scenes { scenes }
import ../rules/slate { Slate }
import ../shelf
import ../studio
import ./dialog_header { DialogHeader }
import ./rename { Rename }

pub view Program() {
  live finished = best_films.archive.finished_films()
  live at_par = @finished.count(film => film.is_at_par())
  live homemade = entries(shelf.kept)
  live all_films = @finished + @homemade.filter_map(entry => entry.best)

  <dialog.Dialog class="program" aria-label="Scenes" on.close={overlay.close()}>
    <DialogHeader class="top">
      <hgroup>
        <h2>"Scenes"</h2>
        <p class="tally">
          "{@finished.size} of {scenes.size} finished, {@at_par} in the fewest frames"
        </p>
      </hgroup>
    </DialogHeader>
    <ol>
      for number in scene_numbers() {
        <li>
          <SceneButton
            slate={:numbered(number)}
            title="{number}. {scenes[number - 1].title}"
            best={best_films.archive.best(number)}
          />
        </li>
      }
    </ol>
    <div class="row">
      <button on.click={studio.open(:improvised(1 + Random.below(seed_count)))}>
        <Icon name={icons.dices}/> "Improvise a scene"
      </button>
      <button on.click={overlay.open(:workshop)}><Icon name={icons.hammer}/> "Make a scene"</button>
      <button disabled={@all_films.is_empty()} on.click={overlay.open(:cinema(@all_films))}>
        <Icon name={icons.projector}/> "Watch all my scenes"
      </button>
    </div>
    <HomemadeList homemade={@homemade}/>
  </dialog.Dialog>
}

view HomemadeList(homemade: List<Entry>) {
  // This takes the focus when an entry is removed.
  <section class="homemade" aria-label="Homemade" tabindex="-1">
    <h3>"Homemade"</h3>
    if homemade.is_empty() {
      <p class="muted">"Make a scene and play it, and it's kept here."</p>
    }
    <ol>
      for entry in homemade { <HomemadeEntry entry={entry}/> }
    </ol>
  </section>
}

view HomemadeEntry(entry: Entry) {
  var is_renaming = false
  live title = entry.made.design.title

  <li>
    <SceneButton slate={:homemade(entry.made)} title={@title} best={entry.best}/>
    <div class="upkeep">
      <button
        id="rename-{entry.code}"
        class="ghost small rename"
        aria-label="Rename {@title}"
        on.click={@is_renaming = true}
      >
        <Icon class="wide-only" name={icons.pencil}/> "Rename"
      </button>
      <button
        class="ghost small remove"
        aria-label="Remove {@title}"
        on.click={ask_to_remove(entry.code, @title)}
      >
        <Icon class="wide-only" name={icons.trash_2}/> "Remove"
      </button>
    </div>
    if @is_renaming {
      <Rename made={entry.made} on.close={@is_renaming = false}/>
    }
  </li>
}

action ask_to_remove(code: Text, title: Text) {
  overlap if running

  is_sure = await dialog.confirm(
    "Remove “{title}”?",
    detail: "Its best film goes with it. Links to it will still work.",
    accept: "Remove",
    is_destructive: true,
  )
  if is_sure { shelf.remove(code) }
}

view SceneButton(slate: Slate, title: Text, best: Film?) {
  live cast = slate.scene().wagons.size
  live is_current = address.slate == slate

  <button
    class="plain scene"
    aria-current={if @is_current { "true" }}
    autofocus={@is_current}
    on.click={studio.open(slate)}
  >
    <span class="title">{title}</span>
    <span class="cast" aria-hidden="true">
      for i in 0..@cast { <b class="{role_of(i).name}">{role_of(i).initial}</b> }
    </span>
    <small class="record" class.earned={best is not none}>
      match best {
        some(
          film
        ) => "{if film.is_at_par() { "★" } else { "✓" }} {film.frames.size.with_noun("frame", "frames")}"
        none => "Not finished"
      }
    </small>
  </button>
}
