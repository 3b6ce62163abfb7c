import ./town { Street }

// Main Street crosses Mill Lane at its place 4, which is Mill Lane's place 3.
const main_street = Street { heading: :east, line: 3, first: 0, last: 8 }
const mill_lane = Street { heading: :north, line: 4, first: 0, last: 6 }

// Each trip is a street, a place and a goal.
fn roll(trips: [(Street, Int, Int)]) -> Roll {
  spots = trips.map(((street, place, _)) => Spot { street, place })
  Roll(Town.checked(spots) else panic("the wagons overlap"), trips.map(trip => trip.2))
}

test "wagons with a clear road reach their goals, forward or backward" {
  done = roll([(main_street, 0, 3), (mill_lane, 6, 4)])
  expect done.beats.map(town => town.places()) == [[0, 6], [1, 5], [2, 4], [3, 4]]
  expect done.distance(0) == 3 and done.distance(1) == -2
  expect done.stopped_by(0) is none and done.stopped_by(1) is none
}

test "a wagon stops at either end of its street" {
  done = roll([(main_street, 7, 11), (mill_lane, 1, -3)])
  expect done.end().places() == [8, 0]
  expect done.stopped_by(0) == :street_end and done.stopped_by(1) == :street_end
}

test "a wagon stops short of one that stands on the crossing" {
  done = roll([(main_street, 1, 7), (mill_lane, 3, 3)])
  expect done.end().places() == [3, 3]
  expect done.stopped_by(0) == :wagon(1) and done.stopped_by(1) is none
}

test "a wagon waits for another to clear the crossing, and then goes on" {
  done = roll([(main_street, 2, 5), (mill_lane, 2, 4)])
  expect done.beats.map(town => town.places()) == [[2, 2], [3, 3], [3, 4], [4, 4], [5, 4]]
}

test "two wagons that reach a crossing together both stay out of it" {
  done = roll([(main_street, 2, 6), (mill_lane, 5, 0)])
  expect done.end().places() == [3, 4]
  expect done.stopped_by(0) == :standoff(1) and done.stopped_by(1) == :standoff(0)
}

test "a wagon behind a fence holds up nobody on the other side of it" {
  // The alley ends just short of Main Street.
  alley = Street { heading: :north, line: 4, first: 0, last: 2 }
  done = roll([(main_street, 2, 6), (alley, 2, 5)])
  expect done.end().places() == [6, 2]
  expect done.stopped_by(0) is none and done.stopped_by(1) == :street_end
}

test "wagons that meet head on never pass each other" {
  expect roll([(main_street, 1, 8), (main_street, 6, 0)]).end().places() == [3, 4]
  expect roll([(main_street, 1, 8), (main_street, 5, 0)]).end().places() == [2, 4]
}

test "a wagon follows the one ahead of it" {
  expect roll([(main_street, 0, 3), (main_street, 1, 4)]).end().places() == [3, 4]
}

test "a town can't begin with a collision, or with a wagon off its street" {
  on_crossing = Spot { street: main_street, place: 4 }
  expect Town.checked([on_crossing, Spot { street: mill_lane, place: 3 }]) is none
  expect Town.checked([Spot { street: mill_lane, place: 7 }]) is none
}

type Place = Int where 0 <= it <= 6
type Turn = Int where -7 <= it <= 7

test "the order in which the wagons are listed makes no difference" (
  wanted: List<(Bool, Place, Turn)>,
) {
  var trips = List<(Street, Int, Int)>()
  for (is_on_main, place, turn) in wanted {
    street = if is_on_main { main_street } else { mill_lane }
    is_taken = trips.any(trip => trip.0.square(trip.1) == street.square(place))
    if not is_taken { trips.push((street, place, place + turn)) }
  }

  expect roll(trips).end().places() == roll(trips.reversed()).end().places().reversed()
}
