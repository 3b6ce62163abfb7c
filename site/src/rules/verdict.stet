// Whether a layout makes a fair puzzle.
import ./endings { Endings }
import ./layout { Layout }
import ./scene { Par, highest_par }
import ./town { Spot, Town }

// The pairs are wagons' numbers. `ways` counts the films that finish at par.
pub type Verdict =
  | same_start(Int, Int)
  | same_mark(Int, Int)
  | parked
  | out_of_reach
  | playable(par: Par, ways: Int)

pub fn judge(layout: Layout) -> Verdict {
  (starts, marks) = (layout.starts(), layout.marks())
  if first_clash(starts) is some((one, other)) { return :same_start(one, other) }
  if first_clash(marks) is some((one, other)) { return :same_mark(one, other) }
  if starts == marks { return :parked }

  parked = Town(marks)
  var endings = Endings(layout.wheels(), Town(starts))
  for frames in 1..=highest_par {
    endings.add_frame()
    if endings.ways.get(parked) is some(ways) { return :playable(frames, ways) }
  }

  :out_of_reach
}

// The first two that are on one square.
fn first_clash(spots: [Spot]) -> (Int, Int)? {
  for one in 0..spots.size {
    for other in one + 1..spots.size {
      if spots[one].square() == spots[other].square() { return (one, other) }
    }
  }

  none
}

pub fn Verdict.blames_marks(self) -> Bool { self is :same_mark(_, _) | :parked | :out_of_reach }

// The playable layout that takes the least moving of marks, or none if no marks would do.
pub fn fix_marks(layout: Layout) -> Layout? {
  opening = try Town.checked(layout.starts())
  var endings = Endings(layout.wheels(), opening)
  var choices = List<Town>()
  for _ in 0..highest_par {
    endings.add_frame()
    choices += endings.ways.keys().filter(town => town != opening)
  }

  marks = layout.marks()
  nearest = try choices.min_by(town => squares_between(marks, town.spots))
  layout.with_marks(nearest.spots)
}

fn squares_between(from: [Spot], to: [Spot]) -> Int {
  List.filled_by(from.size, i => (to[i].place - from[i].place).abs()).sum()
}
