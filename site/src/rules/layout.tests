import ./improvise { improvise }
import ./scenes { scenes }

test "every written or improvised scene can be copied, with its own map" {
  for scene in scenes[..] + List.filled_by(30, i => improvise(i + 1)) {
    layout = Layout.copying(scene)
    expect layout.map == scene.map and layout.wagons == scene.wagons
  }

  expect [0, 6, 8, 10, 11].map(i => Layout.copying(scenes[i]).map)
    == [:crossroads, :narrows, :two_trails, :high_street, :town_square]
}

// Each wagon's street, start and mark.
fn placings(layout: Layout) -> List<(Int, Int, Int)> {
  List.filled_by(layout.wagons.size, i => {
    (layout.street_number(i), layout.wagons[i].start, layout.wagons[i].mark)
  })
}

test "on another map or street, a start or a mark keeps its place or takes the nearest" {
  var layout = Layout.copying(scenes[11])
  layout.set_map(:high_street)
  expect placings(layout) == [(0, 5, 7), (1, 8, 2), (2, 1, 5), (0, 5, 8)]
  layout.place(0, :mark, 11)
  layout.set_street(0, 2)
  expect placings(layout)[0] == (2, 5, 9)
}

test "new wagons take the emptiest street, and keep off the others' squares" {
  var layout = Layout.copying(scenes[0])
  for _ in 0..3 { layout.add_wagon() }
  expect placings(layout) == [(0, 1, 8), (1, 0, 1), (0, 0, 2), (1, 2, 3)]
  layout.remove_wagon(1)
  expect placings(layout) == [(0, 1, 8), (0, 0, 2), (1, 2, 3)]
}

test "a layout needs one to four wagons, each on a street of its map" {
  wagon = scenes[0].wagons[0]
  expect Layout.checked(:crossroads, [wagon, wagon, wagon, wagon]) is not none
  expect Layout.checked(:crossroads, List.filled(each(0, 5), wagon)) is none
  expect Layout.checked(:town_square, [wagon]) is none
  expect Layout.checked(:crossroads, [Wagon { ..wagon, start: -1 }]) is none
  expect Layout.checked(:crossroads, [Wagon { ..wagon, mark: 11 }]) is none
}
