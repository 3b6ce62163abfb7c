// Everywhere that the films of one length can leave the wagons, wherever their marks are.
import ./scene { roll_on }
import ./town { Town }
import ./wheel { Wheel, all_gaps }

// `ways` has the number of films that end in each town.
pub type Endings { wheels: List<Wheel>, pub readonly ways: Map<Town, Int> }

// A blank film leaves the wagons where they start.
pub fn Endings.new(take wheels: List<Wheel>, opening: Town) -> Endings {
  var ways = Map<Town, Int>()
  ways[opening] = 1
  Endings { wheels, ways }
}

// Films that end alike go on alike, so each ending is only rolled on once.
pub fn Endings.add_frame(edit self) {
  var next = Map<Town, Int>()
  for town, films in @ways {
    for gap in all_gaps() {
      next.get_or_insert(roll_on(@wheels, town, gap).end(), 0) += films
    }
  }

  @ways = next
}
