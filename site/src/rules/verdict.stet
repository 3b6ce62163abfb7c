// Whether a layout makes a fair puzzle.
import ./endings { Endings }
import ./layout { Layout }
import ./scene { Par, highest_par }
import ./town { Spot, Town }

// The pairs are wagons' numbers. `ways` counts the films that finish at par.
pub type Verdict =
  | same_start(Int, Int)
  | same_mark(Int, Int)
  | parked
  | out_of_reach
  | playable(par: Par, ways: Int)

pub fn judge(layout: Layout) -> Verdict {
  (starts, marks) = (layout.starts(), layout.marks())
  if first_clash(starts) is some((one, other)) { return :same_start(one, other) }
  if first_clash(marks) is some((one, other)) { return :same_mark(one, other) }
  if starts == marks { return :parked }

  parked = Town(marks)
  var endings = Endings(layout.wheels(), Town(starts))
  for frames in 1..=highest_par {
    endings.add_frame()
    if endings.ways.get(parked) is some(ways) { return :playable(frames, ways) }
  }

  :out_of_reach
}

// The first two that are on one square.
fn first_clash(spots: [Spot]) -> (Int, Int)? {
  for one in 0..spots.size {
    for other in one + 1..spots.size {
      if spots[one].square() == spots[other].square() { return (one, other) }
    }
  }

  none
}
