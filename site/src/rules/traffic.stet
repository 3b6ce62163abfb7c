// How the wagons roll between two frames without colliding.
//
// They all roll together, a square to a beat, each toward its own goal. One whose way is blocked
// stops, and goes on if the way clears. The roll is over when none of them can move.
import ./town { Spot, Square, Town }

// What keeps a wagon out of its next square. The numbers are the other wagon's.
pub type Obstacle = street_end | wagon(Int) | standoff(Int)

// The place that a wagon wants to be after one more beat.
fn next_place(place: Int, goal: Int) -> Int {
  if place < goal { place + 1 } else if place > goal { place - 1 } else { place }
}

// Returns none if that's past the fence.
fn next_square(spot: Spot, goal: Int) -> Square? {
  place = next_place(spot.place, goal)
  if spot.street.has(place) { spot.street.square(place) } else { none }
}

// Two wagons that want the same free square both stay out of it, so that neither has priority.
// A wagon that has reached its goal has no obstacle.
pub fn obstacle(town: Town, goals: [Int], wagon: Int) -> Obstacle? {
  require goals.size == town.spots.size and 0 <= wagon < goals.size

  spot = town.spots[wagon]
  if spot.place == goals[wagon] { return none }

  wanted = next_square(spot, goals[wagon]) else return :street_end
  for other, standing in town.spots {
    if standing.square() == wanted { return :wagon(other) }
  }

  for other, rival in town.spots {
    if other != wagon and next_square(rival, goals[other]) == wanted { return :standoff(other) }
  }

  none
}

spec fn place_ahead(spot: Spot, goal: Int) -> Int {
  spot.place + (if goal > spot.place { 1 } else { -1 })
}

// Whether this is the next square on a wagon's way to its goal, with no fence between.
spec fn is_reaching_for(spot: Spot, goal: Int, square: Square) -> Bool {
  ahead = place_ahead(spot, goal)
  goal != spot.place
    and spot.street.first <= ahead <= spot.street.last
    and spot.street.square(ahead) == square
}

spec fn is_at_or_entering(spot: Spot, goal: Int, square: Square) -> Bool {
  spot.square() == square or is_reaching_for(spot, goal, square)
}

// Whether a wagon has a good reason not to roll another square toward its goal.
spec fn is_held_up(town: Town, goals: [Int], wagon: Int) -> Bool {
  street = town.spots[wagon].street
  ahead = place_ahead(town.spots[wagon], goals[wagon])
  ahead < street.first or ahead > street.last or any other in 0..town.spots.size {
    other != wagon and is_at_or_entering(town.spots[other], goals[other], street.square(ahead))
  }
}

// Whether each wagon has stayed put, or has rolled one square toward its goal into a square that
// was empty. So no wagon jumps over another, swaps places with it or clips it at a crossing.
pub spec fn is_safe_beat(before: Town, after: Town, goals: [Int]) -> Bool {
  after.spots.size == before.spots.size and every i in 0..before.spots.size {
    (from, to) = (before.spots[i], after.spots[i])
    to.street == from.street
      and (to.place == from.place
        or (to.place - from.place).abs() == 1
          and (goals[i] - to.place).abs() < (goals[i] - from.place).abs()
          and every other in before.spots { other.square() != to.square() })
  }
}

// Whether just those wagons have rolled that had somewhere to go and weren't held up. This leaves
// no choice about where any of them is after a beat.
pub spec fn is_full_beat(before: Town, after: Town, goals: [Int]) -> Bool {
  after.spots.size == before.spots.size and every i in 0..before.spots.size {
    from = before.spots[i]
    stays = from.place == goals[i] or is_held_up(before, goals, i)
    after.spots[i].place == if stays { from.place } else { place_ahead(from, goals[i]) }
  }
}

// Whether every wagon has reached its goal or is held up.
pub spec fn is_at_rest(town: Town, goals: [Int]) -> Bool {
  every i in 0..town.spots.size {
    town.spots[i].place == goals[i] or is_held_up(town, goals, i)
  }
}

// Whether each wagon is still on the same street, and has neither gone the wrong way nor overshot.
pub spec fn is_on_the_way(start: Town, now: Town, goals: [Int]) -> Bool {
  now.spots.size == start.spots.size and every i in 0..start.spots.size {
    (from, to) = (start.spots[i], now.spots[i])
    to.street == from.street and min(from.place, goals[i]) <= to.place <= max(from.place, goals[i])
  }
}

fn spot_after_beat(town: Town, goals: [Int], wagon: Int) -> Spot {
  spot = town.spots[wagon]
  if obstacle(town, goals, wagon) is not none { return spot }
  Spot { ..spot, place: next_place(spot.place, goals[wagon]) }
}

fn beat(town: Town, goals: [Int]) -> Town {
  require goals.size == town.spots.size
  claim is_safe_beat(town, result, goals)
  claim is_full_beat(town, result, goals)
  claim if result == town { is_at_rest(town, goals) }

  Town(List.filled_by(goals.size, wagon => spot_after_beat(town, goals, wagon)))
}

// The squares that the wagons have yet to roll, between them.
spec fn way_to_go(town: Town, goals: [Int]) -> Int {
  range_list(0, goals.size).sum(i => (goals[i] - town.spots[i].place).abs())
}

// The town at each beat, from before anything has moved until everything has stopped.
pub type Roll { pub readonly goals: List<Int>, pub readonly beats: List<Town> }
  claim @beats.size > 0
  claim every town in @beats { town.spots.size == @goals.size }
  claim every i in 1..@beats.size { is_safe_beat(@beats[i - 1], @beats[i], @goals) }
  claim every i in 1..@beats.size { is_full_beat(@beats[i - 1], @beats[i], @goals) }
  claim is_at_rest(@beats[@beats.size - 1], @goals)

pub fn Roll.new(town: Town, take goals: List<Int>) -> Roll {
  require goals.size == town.spots.size
  claim result.start() == town and result.goals == goals
  claim is_on_the_way(town, result.end(), goals)

  // A roll comes to an end, since every beat takes some wagon a square closer to its goal.
  claim terminates
  claim never panics
  claim result.beats.size - 1 <= way_to_go(town, goals)

  var beats: List<Town> = [town]
  loop {
    invariant is_on_the_way(town, beats[beats.size - 1], goals)
    invariant beats.size - 1 + way_to_go(beats[beats.size - 1], goals) <= way_to_go(town, goals)
    decreases way_to_go(beats[beats.size - 1], goals)

    next = beat(beats[beats.size - 1], goals)
    if next == beats[beats.size - 1] { return Roll { goals, beats } }
    prove 0 <= way_to_go(next, goals) < way_to_go(beats[beats.size - 1], goals)
    beats.push(next)
  }
}

pub fn Roll.start(self) -> read Town { @beats[0] }

pub fn Roll.end(self) -> read Town {
  claim @beats.last() == result

  @beats[@beats.size - 1]
}

// The squares that a wagon rolled, which are negative if it went backward.
pub fn Roll.distance(self, wagon: Int) -> Int {
  @end().spots[wagon].place - @start().spots[wagon].place
}

// Whether this really is what keeps a wagon out of its next square.
spec fn is_true_reason(town: Town, goals: [Int], wagon: Int, reason: Obstacle) -> Bool {
  street = town.spots[wagon].street
  ahead = place_ahead(town.spots[wagon], goals[wagon])
  is_on_street = street.first <= ahead <= street.last
  match reason {
    :street_end => not is_on_street
    :wagon(other) => {
      is_on_street
        and 0 <= other < goals.size
        and other != wagon
        and town.spots[other].square() == street.square(ahead)
    }
    :standoff(other) => {
      is_on_street
        and 0 <= other < goals.size
        and other != wagon
        and is_reaching_for(town.spots[other], goals[other], street.square(ahead))
        and every spot in town.spots { spot.square() != street.square(ahead) }
    }
  }
}

// Why a wagon stopped short of its goal, or none if it got there.
pub fn Roll.stopped_by(self, wagon: Int) -> Obstacle? {
  require 0 <= wagon < @goals.size
  claim (result is none) == (@end().spots[wagon].place == @goals[wagon])
  claim if result is some(reason) { is_true_reason(@end(), @goals, wagon, reason) }

  obstacle(@end(), @goals, wagon)
}

// It takes two to make a standoff. No wagon is told that it's in one with a wagon that has
// arrived, or that something else has stopped.
pub proof fn a_standoff_is_mutual(roll: Roll, wagon: Int) {
  require 0 <= wagon < roll.goals.size

  claim if roll.stopped_by(wagon) is some(:standoff(other)) {
    roll.stopped_by(other) is some(:standoff(_))
  }
}

// No wagon has priority: when two reach for one square, neither of them moves.
pub proof fn rivals_both_stay_out(roll: Roll, beat: Int, one: Int, other: Int, square: Square) {
  require 1 <= beat < roll.beats.size
  require 0 <= one < roll.goals.size and 0 <= other < roll.goals.size and one != other

  spec before = roll.beats[beat - 1].spots
  spec after = roll.beats[beat].spots

  require is_reaching_for(before[one], roll.goals[one], square)
  require is_reaching_for(before[other], roll.goals[other], square)

  claim after[one] == before[one] and after[other] == before[other]
}

// No wagon sits out a beat: if the others are all well clear of it, and its goal is on its street,
// it gets a square closer.
pub proof fn a_clear_road_is_taken(roll: Roll, beat: Int, wagon: Int) {
  require 1 <= beat < roll.beats.size and 0 <= wagon < roll.goals.size

  spec before = roll.beats[beat - 1].spots
  spec goal = roll.goals[wagon]

  require before[wagon].street.first <= goal <= before[wagon].street.last
  require every other in 0..before.size {
    (here, there) = (before[wagon].square(), before[other].square())
    other == wagon or (here.x - there.x).abs() + (here.y - there.y).abs() > 2
  }

  claim (goal - roll.beats[beat].spots[wagon].place).abs()
    == max((goal - before[wagon].place).abs() - 1, 0)
}

// The claims leave no choice about where the wagons end.
pub proof fn ending_is_settled(one: Roll, other: Roll) {
  require one.start() == other.start() and one.goals == other.goals
  claim one.end() == other.end()

  beats_agree(one, other, max(one.beats.size, other.beats.size) - 1)
}

// A roll that's over stays as it ended.
spec fn Roll.at(self, beat: Int) -> Town { @beats[min(beat, @beats.size - 1)] }

proof fn beats_agree(one: Roll, other: Roll, beat: Int) {
  require one.start() == other.start() and one.goals == other.goals and beat >= 0
  claim one.at(beat) == other.at(beat)

  if beat > 0 { beats_agree(one, other, beat - 1) }
}
