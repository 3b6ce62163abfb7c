// Where a scene is made.
import browser
import icons { Icon }
import widgets/dialog
import ../address
import ../draft
import ../overlay
import ../paint/lens { Lens, Point, picture_width, place_tapped }
import ../paint/picture
import ../rules/layout { Layout, Piece }
import ../rules/maps { TownMap }
import ../rules/scene { role_of }
import ../rules/verdict { Verdict, fix_marks, judge }
import ../rules/wheel { all_gaps }
import ../rules/words
import ../shelf
import ../studio
import ./clipboard { copy_link }
import ./dialog_header { DialogHeader }
import ./easel { easel }
import ./wagon_bench { WagonBench }

pub view Workshop() {
  var chosen = 0
  var tapped = Piece.mark
  live verdict = judge(draft.layout)
  live is_playable = @verdict is :playable(_, _)

  <dialog.Dialog class="workshop" aria-label="Workshop" on.close={overlay.close()}>
    <DialogHeader class="top"><h2>"Make a scene"</h2></DialogHeader>
    <div class="benches">
      <div class="lot">
        <TownPlan chosen={@chosen} tapped={@tapped}/>
        <Ruling verdict={@verdict}/>
      </div>
      <div class="controls">
        <div class="billing">
          <label>
            "Title"
            <input placeholder="Untitled" value={draft.title} on.input={draft.retitle(value)}/>
          </label>
          <label>
            "Map"
            <select value={draft.layout.map} on.change={draft.change(it => it.set_map(value))}>
              for map in TownMap.all { <option value={map.name}>{map.title}</option> }
            </select>
          </label>
        </div>
        <WagonBench chosen={edit @chosen} tapped={edit @tapped}/>
        <Turns/>
        <div class="finish">
          <button disabled={not @is_playable} on.click={await share()}>
            <Icon name={icons.link}/> "Copy link"
          </button>
          <button class="primary" disabled={not @is_playable} on.click={play()}>
            <Icon name={icons.play}/> "Play"
          </button>
        </div>
      </div>
    </div>
  </dialog.Dialog>
}

fn play() {
  made = draft.finished() else return
  shelf.list(made)
  studio.start(:homemade(made))
}

fn share() {
  made = draft.finished() else return
  await copy_link(
    address.link(:homemade(made), ""),
    if_copied: "Whoever opens the link can play this scene.",
    if_refused: "Play it, and its address is the link.",
  )
}

view Ruling(verdict: Verdict) {
  // The last layout that no marks could fix.
  var hopeless: Layout? = none

  fn fix() {
    fixed = fix_marks(draft.layout) else {
      @hopeless = draft.layout
      return
    }

    draft.change((edit layout) => layout = fixed)
  }

  // This takes the focus when a fix has done away with the button.
  <div class="verdict" tabindex="-1">
    <div role="status">
      <p class.fair={verdict is :playable(_, _)}>{words.ruling(verdict)}</p>
      if @hopeless == draft.layout { <small>"No gap moves any wagon."</small> }
    </div>
    if verdict.blames_marks() {
      <button class="small" on.click={fix()}>"Fix the marks"</button>
    }
  </div>
}

// A tap puts the chosen wagon's start or mark, whichever `tapped` is, on a square of its street.
view TownPlan(chosen: Int, tapped: Piece) {
  live canvas = easel()

  task paint {
    restart on @canvas.blanks, draft.layout, chosen

    pen = @canvas.pen else return
    lens.start_picture(pen)
    picture.draw_layout(pen, draft.layout, chosen)
  }

  fn tap(event: PointerEvent) {
    scale = picture_width / event.width
    camera = Lens.fitting(draft.layout.map.streets)
    ground = camera.ground_at(Point { x: event.x * scale, y: event.y * scale })
    place = place_tapped(draft.layout.wagons[chosen].street, ground) else return
    draft.change(it => it.place(chosen, tapped, place))
  }

  // The keyboard has sliders for this.
  <div class="town" role="presentation" on.click={tap(event)}>
    <canvas
      id="lot"
      width="1600"
      height="1000"
      role="img"
      aria-label="The town, on the map {draft.layout.map.title}"
      on.mount={@canvas.set_up(element)}
    ></canvas>
  </div>
}

// The turn that each wheel seems to make at each gap.
view Turns() {
  <table class="turns" aria-label="Apparent turns">
    <thead>
      <tr>
        <th scope="row">"Gap"</th>
        for gap in all_gaps() { <th scope="col">"{gap}"</th> }
      </tr>
    </thead>
    <tbody>
      for i, wagon in draft.layout.wagons key i {
        <tr class="{role_of(i).name}">
          <th scope="row">{role_of(i).title}</th>
          for gap in all_gaps() { <td>{words.seeming_turn(wagon.wheel, gap)}</td> }
        </tr>
      }
    </tbody>
  </table>
}
