// Streets, and where the wagons stand on them.

// A square of the map. x grows toward the east, and y toward the north.
pub data Square { x: Int, y: Int }

pub type Heading = east | north

// A straight street, one square wide. `line` is the row or column that it runs along, and its
// places are numbered from `first` to `last` in the direction of its heading.
pub data Street { heading: Heading, line: Int, first: Int, last: Int }

pub fn Street.has(self, place: Int) -> Bool { @first <= place <= @last }

pub fn Street.square(self, place: Int) -> Square {
  claim if @heading == :east { result.x == place and result.y == @line }
  claim if @heading == :north { result.x == @line and result.y == place }

  match @heading {
    :east => Square { x: place, y: @line }
    :north => Square { x: @line, y: place }
  }
}

// A wagon faces along its street, and never leaves it.
pub data Spot { street: Street, place: Int }

pub fn Spot.square(self) -> Square { @street.square(@place) }

// The claims about collisions compare squares, so this says when two spots are the same one.
pub proof fn streets_meet_where_they_cross(one: Spot, other: Spot) {
  claim (one.square() == other.square())
    == if one.street.heading == other.street.heading {
      one.street.line == other.street.line and one.place == other.place
    } else {
      one.place == other.street.line and other.place == one.street.line
    }
}

// Whether every wagon is on its street, and has a square to itself.
spec fn are_clear(spots: [Spot]) -> Bool {
  every i in 0..spots.size {
    spots[i].street.first <= spots[i].place <= spots[i].street.last
      and every j in 0..spots.size { i == j or spots[i].square() != spots[j].square() }
  }
}

// Where every wagon is at one moment. A Town in which two have collided can't be made.
pub type Town { pub readonly spots: List<Spot> }
  claim are_clear(@spots)

pub fn Town.new(take spots: List<Spot>) -> Town {
  proved require are_clear(spots)

  Town { spots }
}

// Returns none if a wagon is off its street, or two share a square.
pub fn Town.checked(take spots: List<Spot>) -> Town? {
  claim if result is some(town) { town.spots == spots } else { not are_clear(spots) }

  for i, spot in spots {
    if not spot.street.has(spot.place) { return none }
    for j, other in spots {
      if i != j and spot.square() == other.square() { return none }
    }
  }

  Town { spots }
}

pub fn Town.places(self) -> List<Int> { @spots.map(spot => spot.place) }
