// The workshop's controls for its wagons, one at a time.
import icons { Icon }
import widgets/tabs
import ../draft
import ../rules/layout { Piece, most_wagons }
import ../rules/scene { role_of }
import ../rules/wheel { Wheel, all_speeds, all_spokes }
import ../rules/words

// `tapped` is what a tap on the town places.
pub view WagonBench(edit chosen: Int, edit tapped: Piece) {
  live count = draft.layout.wagons.size

  fn add_wagon() {
    draft.change(it => it.add_wagon())
    @chosen = @count - 1
  }

  fn remove_wagon() {
    removed = @chosen
    @chosen = max(removed - 1, 0)
    draft.change(it => it.remove_wagon(removed))
  }

  <div class="wagons">
    <div class="roster">
      <tabs.Tabs
        id="wagons"
        aria-label="Wagons"
        items={List.filled_by(@count, i => i)}
        selected={@chosen}
        on.select={@chosen = value}
      >
        view label(i) { <b class="{role_of(i).name}">{role_of(i).title}</b> }
      </tabs.Tabs>
      <button
        class="small"
        aria-label="Add a wagon"
        disabled={@count == most_wagons}
        on.click={add_wagon()}
      >
        <Icon name={icons.plus}/> <span class="wide-only">"Add"</span>
      </button>
      <button
        class="ghost small icon"
        aria-label="Remove {role_of(@chosen).title}"
        disabled={@count == 1}
        on.click={remove_wagon()}
      >
        <Icon name={icons.trash_2}/>
      </button>
    </div>
    <tabs.Panel id="wagons">
      <div class="tapping" role="group" aria-labelledby="tapping">
        <span id="tapping">"Tap the outlined street to place {role_of(@chosen).title}'s"</span>
        <div class="segmented">
          for piece in Piece.all {
            <button aria-pressed={@tapped == piece} on.click={@tapped = piece}>{piece.name}</button>
          }
        </div>
      </div>
      <Build number={@chosen}/>
      for piece in Piece.all { <PlaceSlider number={@chosen} piece={piece}/> }
    </tabs.Panel>
  </div>
}

view Build(number: Int) {
  live wheel = draft.layout.wagons[number].wheel

  fn set_wheel(wheel: Wheel) { draft.change(it => it.set_wheel(number, wheel)) }

  <div class="fittings">
    <label>
      "Street"
      <select
        value={draft.layout.street_number(number)}
        on.change={draft.change(it => it.set_street(number, value))}
      >
        for street in 0..draft.layout.map.streets.size {
          <option value={street}>{words.street_name(draft.layout.map, street)}</option>
        }
      </select>
    </label>
    <label>
      "Spokes"
      <select value={@wheel.spokes} on.change={set_wheel(Wheel { ..@wheel, spokes: value })}>
        for spokes in all_spokes() { <option value={spokes}>"{spokes}"</option> }
      </select>
    </label>
    <label>
      "Speed"
      <select value={@wheel.speed} on.change={set_wheel(Wheel { ..@wheel, speed: value })}>
        for speed in all_speeds() { <option value={speed}>"{speed}"</option> }
      </select>
    </label>
  </div>
}

// Right is forward, as it is in the town.
view PlaceSlider(number: Int, piece: Piece) {
  live wagon = draft.layout.wagons[number]
  live place = if piece == :start { @wagon.start } else { @wagon.mark }
  live square = @place - @wagon.street.first + 1

  <label class="place">
    {piece.title}
    <input
      type="range"
      aria-label={piece.title}
      aria-valuetext="square {@square}"
      min={@wagon.street.first}
      max={@wagon.street.last}
      value={@place}
      on.input={draft.change(it => it.place(number, piece, value))}
    />
    <small>"square {@square}"</small>
  </label>
}
