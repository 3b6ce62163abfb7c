// Everywhere that the films of one length can leave the wagons, wherever their marks are.
import ./scene { roll_on }
import ./town { Spot, Town }
import ./traffic { Roll }
import ./wheel { Gap, Wheel, longest_gap }

// Whether each wagon sets out to roll a square for each step of its apparent turn.
pub spec fn follows_gap(wheels: [Wheel], gap: Gap, roll: Roll) -> Bool {
  roll.goals.size == wheels.size and every i in 0..wheels.size {
    roll.goals[i] - roll.start().spots[i].place == wheels[i].apparent_turn(gap)
  }
}

// Whether some film of just this many frames takes the wagons from one set of spots to the other.
pub spec fn can_reach(wheels: [Wheel], from: [Spot], to: [Spot], frames: Int) -> Bool {
  if frames <= 0 { return from == to }
  any last: Roll {
    last.end().spots == to
      and can_reach(wheels, from, last.start().spots, frames - 1)
      and any gap: Gap { follows_gap(wheels, gap, last) }
  }
}

// `ways` has the number of films that end in each town.
pub type Endings {
  pub readonly wheels: List<Wheel>,
  pub readonly opening: Town,
  pub readonly frames: Size,
  pub readonly ways: Map<Town, Int>,
}
  claim every town: Town {
    @ways.has(town) == can_reach(@wheels, @opening.spots, town.spots, @frames)
  }
  claim every town, _ in @ways { has_same_streets(@opening, town) }
  claim @opening.spots.size == @wheels.size

pub spec fn has_same_streets(one: Town, other: Town) -> Bool {
  one.spots.size == other.spots.size
    and every i in 0..one.spots.size { one.spots[i].street == other.spots[i].street }
}

// A blank film leaves the wagons where they start.
pub fn Endings.new(take wheels: List<Wheel>, opening: Town) -> Endings {
  require opening.spots.size == wheels.size
  claim result.wheels == wheels and result.opening == opening and result.frames == 0

  var ways = Map<Town, Int>()
  ways[opening] = 1
  Endings { wheels, opening, frames: 0, ways }
}

// Films that end alike go on alike, so each ending is only rolled on once.
pub fn Endings.add_frame(edit self) {
  claim @wheels == old @wheels and @opening == old @opening and @frames == old @frames + 1

  var next = Map<Town, Int>()
  for town, films in @ways {
    invariant every ending: Town {
      next.has(ending)
        == any before, _ in @ways { not _rest.has(before) and leads_to(@wheels, before, ending) }
    }

    invariant every ending, _ in next { has_same_streets(@opening, ending) }

    count_in(edit next, next_towns(@wheels, town), films)
  }

  @ways = next
  @frames += 1
}

fn count_in(edit ways: Map<Town, Int>, endings: [Town], films: Int) {
  claim every town: Town {
    ways.has(town) == ((old ways).has(town) or endings.has(town))
  }

  for ending in endings { ways.get_or_insert(ending, 0) += films }
}

spec fn leads_to(wheels: [Wheel], before: Town, after: Town) -> Bool {
  any roll: Roll {
    roll.start() == before
      and roll.end() == after
      and any gap: Gap { follows_gap(wheels, gap, roll) }
  }
}

// Where each gap leaves the wagons.
fn next_towns(wheels: [Wheel], town: Town) -> List<Town> {
  require town.spots.size == wheels.size
  claim every ending: Town { result.has(ending) == leads_to(wheels, town, ending) }
  claim every ending in result { has_same_streets(town, ending) }

  var towns = List<Town>()
  for gap in 1..longest_gap + 1 {
    invariant every other: Roll {
      every earlier: Gap {
        if earlier < gap and other.start() == town and follows_gap(wheels, earlier, other) {
          towns.has(other.end())
        }
      }
    }

    roll = roll_on(wheels, town, gap)
    prove every other: Roll {
      if other.start() == town and follows_gap(wheels, gap, other) { other.end() == roll.end() }
    } by {
      traffic.ending_is_settled(other, roll)
    }

    towns.push(roll.end())
  }

  towns
}
