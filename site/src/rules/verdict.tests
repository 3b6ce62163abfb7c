import ../helpers/models { random_layout }
import ./layout { Piece }
import ./scene { Scene }
import ./scenes { scenes }
import ./wheel { Wheel, all_gaps }
import ./words

// What's said of a written scene once these starts and marks have been moved.
fn ruling_on(number: Int, moves: [(Int, Piece, Int)] = []) -> Text {
  var layout = Layout.copying(scenes[number - 1])
  for (wagon, piece, place) in moves { layout.place(wagon, piece, place) }
  words.ruling(judge(layout))
}

expect ruling_on(1) == "Par 2, in 2 ways."
expect ruling_on(1, [(0, :mark, 5)]) == "Par 1, in 1 way."
expect ruling_on(1, [(0, :mark, 10)]) == "Par 3, in 20 ways."
expect ruling_on(1, [(0, :mark, 1)]) == "Everyone is already parked."
expect ruling_on(8) == "Par 3, in 4 ways."
expect ruling_on(12) == "Par 4, in 6 ways."

test "a clash is of squares, even on two streets, and one of starts comes first" {
  expect ruling_on(2, [(0, :mark, 5), (1, :mark, 5)]) == "Ada and Bess have the same mark."
  expect ruling_on(2, [(0, :mark, 5), (1, :mark, 5), (0, :start, 5), (1, :start, 5)])
    == "Ada and Bess start on the same square."
  expect ruling_on(2, [(0, :mark, 2)]) != "Ada and Bess have the same mark."
}

test "the first pair is named" {
  bess_and_clem: List<(Int, Piece, Int)> = [(1, :start, 3), (2, :start, 6)]
  expect ruling_on(12, bess_and_clem) == "Bess and Clem start on the same square."
  expect ruling_on(12, bess_and_clem + [(0, :start, 6), (3, :start, 3)])
    == "Ada and Dot start on the same square."
}

test "a copy of each written scene has that scene's par" {
  for scene in scenes {
    expect judge(Layout.copying(scene)) is :playable(par, _) and par == scene.par
  }
}

// Where each film of this many frames leaves the wagons, with nothing shared between films.
fn every_ending(layout: Layout, frames: Int) -> List<Town> {
  scene = Scene("", "", 4, layout.map, layout.wagons)
  if frames == 0 { return [scene.opening] }
  every_ending(layout, frames - 1)
    .flat_map(town => { all_gaps().map(gap => copy scene.roll(town, gap).end()) })
}

fn verdict_by_trying(layout: Layout) -> Verdict {
  pairs = [(0, 1), (0, 2), (0, 3), (1, 2), (1, 3), (2, 3)].filter(it => it.1 < layout.wagons.size)
  starts = layout.wagons.map(wagon => wagon.street.square(wagon.start))
  marks = layout.wagons.map(wagon => wagon.street.square(wagon.mark))
  for (one, other) in pairs {
    if starts[one] == starts[other] { return :same_start(one, other) }
  }

  for (one, other) in pairs {
    if marks[one] == marks[other] { return :same_mark(one, other) }
  }

  for frames in 0..=4 {
    ways = every_ending(layout, frames).count(town => town.spots.map(it => it.square()) == marks)
    if ways > 0 {
      return if frames == 0 { :parked } else { :playable(frames, ways) }
    }
  }

  :out_of_reach
}

test "the verdict agrees with trying every film" {
  set_time_limit(120s)
  var rulings = List<Text>()
  for seed in 0..150 {
    layout = random_layout(seed)
    expect judge(layout) == verdict_by_trying(layout)
    rulings.push(words.ruling(judge(layout)))
  }

  for kind in ["same square", "same mark", "parked", "can't", "Par 1", "Par 2", "Par 3", "Par 4"] {
    expect rulings.any(ruling => ruling.contains(kind))
  }
}

fn with_ada_at_speed_five(number: Int) -> Layout {
  var layout = Layout.copying(scenes[number - 1])
  layout.set_wheel(0, Wheel { ..layout.wagons[0].wheel, speed: 5 })
  layout
}

test "fixing the marks finds the nearest that can be reached, if any wagon can move" {
  expect judge(with_ada_at_speed_five(11)) == :out_of_reach
  fixed = fix_marks(with_ada_at_speed_five(11)) else panic("it wasn't fixed")
  expect judge(fixed) == :playable(4, 1)
  expect fixed.wagons.map(wagon => wagon.mark - wagon.start) == [2, -2, 5, -4]
  expect fix_marks(with_ada_at_speed_five(1)) is none
}

fn marks_moved(layout: Layout, places: [Int]) -> Int {
  List.filled_by(places.size, i => (layout.wagons[i].mark - places[i]).abs()).sum()
}

test "a fix is playable, changes only marks, and moves them no further than any film's ending" {
  set_time_limit(120s)
  for seed in 0..150 {
    layout = random_layout(seed)
    if not judge(layout).blames_marks() { continue }
    starts = layout.wagons.map(wagon => wagon.start)
    least = [1, 2, 3, 4]
      .flat_map(frames => every_ending(layout, frames).map(town => town.places()))
      .filter(places => places != starts)
      .map(places => marks_moved(layout, places))
      .min()
    expect fix_marks(layout).map(it => marks_moved(layout, it.wagons.map(w => w.mark))) == least
    fixed = fix_marks(layout) else continue
    expect verdict_by_trying(fixed) is :playable(_, _)
    expect fixed.with_marks(layout.marks()) == layout
  }
}
