// Where the wagons are drawn, at rest and partway through a roll.
import ../rules/scene { Scene }
import ../rules/town { Town }
import ../rules/traffic { Roll }
import ../rules/wheel { Wheel }

// A wagon's place, which is between squares while it rolls, and how far its wheels have turned.
pub data Pose { place: F64, turn: F64 }

// Each square leaves the spokes looking one step further on, as the rules have it. The wheel gets
// there by way of a whole spoke, or it would seem to skid. Much more than that, and a slow screen
// would show it spinning against its wagon.
pub fn pose_at(wheel: Wheel, place: F64) -> Pose {
  Pose { place, turn: place * F64(wheel.spacing() + 1) }
}

pub fn still_poses(scene: Scene, town: Town) -> List<Pose> {
  List.filled_by(town.spots.size, i => pose_at(scene.wagons[i].wheel, F64(town.spots[i].place)))
}

// `progress` goes from 0 to 1. Every wagon is at the same beat, so they keep apart as they do in
// the rules.
pub fn rolling_poses(scene: Scene, roll: Roll, progress: F64) -> List<Pose> {
  last = roll.beats.size - 1
  eased = progress * progress * (3.0 - 2.0 * progress)
  time = eased * F64(last)
  beat = time.floor().to_int_clamped(0, last)
  (from, to) = (roll.beats[beat].places(), roll.beats[min(beat + 1, last)].places())
  List.filled_by(from.size, i => {
    pose_at(scene.wagons[i].wheel, F64(from[i]) + F64(to[i] - from[i]) * (time - F64(beat)))
  })
}

// This is the usual setting on Windows and macOS.
const double_click_milliseconds = 500.0

pub fn rolling_milliseconds(roll: Roll) -> F64 {
  // Shoot is ignored while the wagons roll, which has to outlast a double click.
  claim result >= double_click_milliseconds

  max(250.0 + 130.0 * F64(roll.beats.size - 1), double_click_milliseconds)
}
