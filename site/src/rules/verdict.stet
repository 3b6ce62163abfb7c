// Whether a layout makes a fair puzzle.
import ./endings { Endings, can_reach, has_same_streets }
import ./layout { Layout }
import ./scene { Par, highest_par }
import ./town { Spot, Town }

// The pairs are wagons' numbers. `ways` counts the films that finish at par.
pub type Verdict =
  | same_start(Int, Int)
  | same_mark(Int, Int)
  | parked
  | out_of_reach
  | playable(par: Par, ways: Int)

// Whether some film of just this many frames leaves every wagon on its mark.
pub spec fn finishes_in(layout: Layout, frames: Int) -> Bool {
  can_reach(layout.wheels(), layout.starts(), layout.marks(), frames)
}

pub spec fn has_par(layout: Layout, par: Int) -> Bool {
  are_apart(layout.starts())
    and are_apart(layout.marks())
    and finishes_in(layout, par)
    and every fewer in 0..par { not finishes_in(layout, fewer) }
}

spec fn are_apart(spots: [Spot]) -> Bool {
  every i in 0..spots.size {
    every j in i + 1..spots.size { spots[i].square() != spots[j].square() }
  }
}

spec fn is_first_clash(spots: [Spot], one: Int, other: Int) -> Bool {
  0 <= one < other < spots.size
    and spots[one].square() == spots[other].square()
    and every i in 0..=one {
      every j in i + 1..spots.size {
        (i == one and j >= other) or spots[i].square() != spots[j].square()
      }
    }
}

pub fn judge(layout: Layout) -> Verdict {
  spec is_clear = are_apart(layout.starts()) and are_apart(layout.marks())
  claim match result {
    :same_start(one, other) => is_first_clash(layout.starts(), one, other)
    :same_mark(one, other) =>
      are_apart(layout.starts()) and is_first_clash(layout.marks(), one, other)
    :parked => is_clear and layout.starts() == layout.marks()
    :out_of_reach => is_clear and every frames in 0..=4 { not finishes_in(layout, frames) }
    :playable(par, _) => has_par(layout, par)
  }

  (starts, marks) = (layout.starts(), layout.marks())
  if first_clash(starts) is some((one, other)) { return :same_start(one, other) }
  if first_clash(marks) is some((one, other)) { return :same_mark(one, other) }
  if starts == marks { return :parked }

  parked = Town(marks)
  var endings = Endings(layout.wheels(), Town(starts))
  for frames in 1..highest_par + 1 {
    invariant endings.wheels == layout.wheels() and endings.opening.spots == layout.starts()
    invariant endings.frames == frames - 1
    invariant every fewer in 0..frames { not finishes_in(layout, fewer) }

    endings.add_frame()
    if endings.ways.get(parked) is some(ways) { return :playable(frames, ways) }
  }

  :out_of_reach
}

// The first two that are on one square.
fn first_clash(spots: [Spot]) -> (Int, Int)? {
  claim if result is some((one, other)) {
    is_first_clash(spots, one, other)
  } else {
    are_apart(spots)
  }

  for one in 0..spots.size {
    for other in one + 1..spots.size {
      if spots[one].square() == spots[other].square() { return (one, other) }
    }
  }

  none
}

pub fn Verdict.blames_marks(self) -> Bool { self is :same_mark(_, _) | :parked | :out_of_reach }

// Whether marks on this town's spots would make the layout playable.
spec fn would_do(layout: Layout, town: Town) -> Bool {
  town.spots != layout.starts() and any frames in 1..=4 {
    can_reach(layout.wheels(), layout.starts(), town.spots, frames)
  }
}

spec fn squares_moved(from: [Spot], to: [Spot]) -> Int {
  range_list(0, from.size).sum(i => (to[i].place - from[i].place).abs())
}

// The playable layout that takes the least moving of marks, or none if no marks would do.
pub fn fix_marks(layout: Layout) -> Layout? {
  claim if result is some(fixed) {
    fixed.map == layout.map
      and fixed.wheels() == layout.wheels()
      and fixed.starts() == layout.starts()
      and are_apart(fixed.starts())
      and are_apart(fixed.marks())
      and fixed.marks() != fixed.starts()
      and any frames in 1..=4 { finishes_in(fixed, frames) }
  }

  claim every town: Town {
    if are_apart(layout.starts()) and would_do(layout, town) {
      result is some(fixed)
        and squares_moved(layout.marks(), fixed.marks())
          <= squares_moved(layout.marks(), town.spots)
    }
  }

  opening = try Town.checked(layout.starts())
  marks = layout.marks()
  nearest = try possible_marks(layout, opening).min_by(town => squares_between(marks, town.spots))
  layout.with_marks(nearest.spots)
}

fn possible_marks(layout: Layout, opening: Town) -> List<Town> {
  require opening.spots == layout.starts()
  claim every town: Town { result.has(town) == would_do(layout, town) }
  claim every town in result { has_same_streets(opening, town) }

  var endings = Endings(layout.wheels(), opening)
  var found = List<Town>()
  for done in 0..highest_par {
    invariant endings.wheels == layout.wheels()
      and endings.opening == opening
      and endings.frames == done
    invariant every town: Town {
      found.has(town)
        == (town != opening and any frames in 1..=done {
          can_reach(layout.wheels(), layout.starts(), town.spots, frames)
        })
    }

    endings.add_frame()
    found += endings.ways.keys().filter(town => town != opening)
  }

  found
}

fn squares_between(from: [Spot], to: [Spot]) -> Int {
  claim result == squares_moved(from, to)

  var squares = 0
  for i in 0..from.size { squares += (to[i].place - from[i].place).abs() }
  squares
}
