// Where the wagons are drawn, at rest and partway through a roll.
import ../rules/town { Town }
import ../rules/traffic { Roll }

// A wagon's place, which is between squares while it rolls, and how far its wheels have turned.
pub data Pose { place: F64, turn: F64 }

// The wheels are drawn turning by much more than a step to a square, or they'd seem to skid.
const steps_per_square = 17.0

fn pose_at(place: F64) -> Pose { Pose { place, turn: place * steps_per_square } }

pub fn still_poses(town: Town) -> List<Pose> { town.places().map(place => pose_at(F64(place))) }

// `progress` goes from 0 to 1. Every wagon is at the same beat, so they keep apart as they do in
// the rules.
pub fn rolling_poses(roll: Roll, progress: F64) -> List<Pose> {
  last = roll.beats.size - 1
  eased = progress * progress * (3.0 - 2.0 * progress)
  time = eased * F64(last)
  beat = time.floor().to_int_clamped(0, last)
  (from, to) = (roll.beats[beat].places(), roll.beats[min(beat + 1, last)].places())
  List.filled_by(from.size, i => pose_at(F64(from[i]) + F64(to[i] - from[i]) * (time - F64(beat))))
}

pub fn rolling_milliseconds(roll: Roll) -> F64 { 250.0 + 130.0 * F64(roll.beats.size - 1) }
