// How far a wheel turns between two frames of film, and how far it seems to.

// A rim is marked off in steps, as a clock is in minutes.
pub const rim_steps = 60
pub const longest_gap = 9

// The time between two frames, in ticks.
pub type Gap = Int where 1 <= it <= longest_gap

// These counts divide the rim, so that every spoke stands on a whole step.
pub type Spokes = Int where it is 4 | 5 | 6 | 10 | 12

// Steps in a tick. A wheel only ever turns forward.
pub type Speed = Int where 1 <= it <= 9

pub data Wheel { spokes: Spokes, speed: Speed }

// The steps from one spoke to the next.
pub fn Wheel.spacing(self) -> Int { rim_steps / @spokes }

pub fn Wheel.true_turn(self, gap: Gap) -> Int { @speed * gap }

// Whether the spokes land exactly halfway between their old places, so that they could as well
// have gone either way.
pub fn Wheel.is_tie(self, gap: Gap) -> Bool { 2 * (@true_turn(gap) % @spacing()) == @spacing() }

// The turn that the camera sees, in steps. It's negative if the wheel seems to go backward.
pub fn Wheel.apparent_turn(self, gap: Gap) -> Int {
  // At a tie, half the space between spokes is a smallest turn in both directions.
  spec half = rim_steps / @spokes / 2
  claim if @is_tie(gap) {
    result == 0 and @is_smallest(half, gap) and @is_smallest(-half, gap)
  }

  // Otherwise, every other turn that gives the same picture is larger.
  claim if not @is_tie(gap) { @looks_the_same(result, gap) }
  claim if not @is_tie(gap) {
    every other: Int {
      if other != result and @looks_the_same(other, gap) { other.abs() > result.abs() }
    }
  }

  if @is_tie(gap) { return 0 }
  past_spoke = @true_turn(gap) % @spacing()
  if 2 * past_spoke < @spacing() { past_spoke } else { past_spoke - @spacing() }
}

// How far round a wheel really is in this picture of a film that's shot at this gap, in steps.
pub fn Wheel.turn_in_picture(self, gap: Gap, picture: Size) -> Int {
  claim result == (picture * @speed * gap).floor_mod(rim_steps)

  picture % rim_steps * @true_turn(gap) % rim_steps
}

// From one picture to the next, the spokes look as if they'd made the turn that moves the wagon.
pub proof fn the_illusion_is_real(wheel: Wheel, gap: Gap, picture: Size, next: Size) {
  require next == picture + 1 and not wheel.is_tie(gap)

  spec seen = wheel.turn_in_picture(gap, next) - wheel.turn_in_picture(gap, picture)
  claim (seen - wheel.apparent_turn(gap)).floor_mod(rim_steps / wheel.spokes) == 0
}

// Two turns give the same picture if they differ by a whole number of spokes.
spec fn Wheel.looks_the_same(self, turn: Int, gap: Gap) -> Bool {
  ((turn - @speed * gap) * @spokes).floor_mod(rim_steps) == 0
}

// Whether this turn gives the picture that's on the film, and no smaller one does.
spec fn Wheel.is_smallest(self, turn: Int, gap: Gap) -> Bool {
  @looks_the_same(turn, gap) and every other: Int {
    if @looks_the_same(other, gap) { turn.abs() <= other.abs() }
  }
}

pub fn all_spokes() -> List<Spokes> { [4, 5, 6, 10, 12] }

pub fn all_speeds() -> List<Speed> { [1, 2, 3, 4, 5, 6, 7, 8, 9] }

pub fn all_gaps() -> List<Gap> { [1, 2, 3, 4, 5, 6, 7, 8, 9] }
