// Where a scene is made.
import browser
import icons { Icon }
import widgets/dialog
import ../draft
import ../overlay
import ../paint/lens { Lens, Pen, Point, picture_width, place_tapped }
import ../paint/picture
import ../rules/layout { Piece, TownMap }
import ../rules/scene { role_of }
import ../rules/verdict { judge }
import ../rules/wheel { all_gaps }
import ../rules/words
import ./wagon_bench { WagonBench }

pub view Workshop() {
  var chosen = 0
  var piece = Piece.mark
  live verdict = judge(draft.layout)

  <dialog.Dialog class="workshop" aria-label="Workshop" on.close={overlay.close()}>
    <header>
      <h2>"Make a scene"</h2>
      <button class="ghost icon" aria-label="Close" on.click={overlay.close()}>
        <Icon name={icons.x}/>
      </button>
    </header>
    <div class="benches">
      <div class="lot">
        <Town chosen={@chosen} piece={@piece}/>
        <div class="verdict"><p role="status">{words.ruling(@verdict)}</p></div>
      </div>
      <div class="controls">
        <div class="billing">
          <label>
            "Title"
            <input placeholder="Untitled" value={draft.title} on.input={draft.retitle(value)}/>
          </label>
          <label>
            "Map"
            <select value={draft.layout.map} on.change={draft.change(it => it.set_map(value))}>
              for map in TownMap.all { <option value={map.name}>{map.title}</option> }
            </select>
          </label>
        </div>
        <WagonBench chosen={edit @chosen} tapped={edit @piece}/>
        <Turns/>
      </div>
    </div>
  </dialog.Dialog>
}

// A tap puts the chosen wagon's piece on a square of its street.
view Town(chosen: Int, piece: Piece) {
  var canvas_pen: Pen? = none

  task paint {
    restart on @canvas_pen is none, draft.layout, chosen

    pen = @canvas_pen else return
    lens.start_picture(pen)
    picture.draw_layout(pen, draft.layout, chosen)
  }

  fn tap(event: PointerEvent) {
    scale = picture_width / event.width
    camera = Lens.fitting(draft.layout.map.streets)
    ground = camera.ground_at(Point { x: event.x * scale, y: event.y * scale })
    place = place_tapped(draft.layout.wagons[chosen].street, ground) else return
    draft.change(it => it.place(chosen, piece, place))
  }

  // The keyboard has sliders for this.
  <div class="town" role="presentation" on.click={tap(event)}>
    <canvas
      id="lot"
      width="1600"
      height="1000"
      role="img"
      aria-label="The town, on the map {draft.layout.map.title}"
      on.mount={@canvas_pen = element.get_context("2d")}
    ></canvas>
  </div>
}

// The turn that each wheel seems to make at each gap.
view Turns() {
  <table class="turns" aria-label="Apparent turns">
    <thead>
      <tr>
        <th scope="row">"Gap"</th>
        for gap in all_gaps() { <th scope="col">"{gap}"</th> }
      </tr>
    </thead>
    <tbody>
      for i, wagon in draft.layout.wagons key i {
        <tr class="{role_of(i).name}">
          <th scope="row">{role_of(i).title}</th>
          for gap in all_gaps() { <td>{words.seeming_turn(wagon.wheel, gap)}</td> }
        </tr>
      }
    </tbody>
  </table>
}
