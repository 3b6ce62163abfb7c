import ../rules/scene { Scene, Wagon }
import ../rules/scenes { scenes }
import ../rules/town { Street }
import ../rules/wheel { Gap, Spokes, Wheel }
import ./lens { stance_on }

// At gap 8, Ada rolls from 3 to 7, and Bess from 8 to 2 once Ada has cleared the crossing.
fn places_at(progress: F64) -> List<F64> {
  rolling_poses(scenes[1], scenes[1].roll(scenes[1].opening, 8), progress).map(pose => pose.place)
}

expect places_at(0.0) == [3.0, 8.0]
expect places_at(0.5) == [6.5, 5.5]
expect places_at(1.0) == [7.0, 2.0]

type SceneIndex = Int where 0 <= it < scenes.size

test "wagons are drawn at least a square apart all through a roll" (
  index: SceneIndex,
  gaps: List<Gap>,
) {
  scene = scenes[index]
  var town = scene.opening
  for gap in gaps[..min(gaps.size, 4)] {
    roll = scene.roll(town, gap)
    for moment in 0..=20 {
      poses = rolling_poses(scene, roll, F64(moment) / 20.0)
      stances = List.filled_by(poses.size, i => stance_on(scene.wagons[i].street, poses[i].place))
      for i, one in stances {
        expect stances[..i].all(
          other => max((one.x - other.x).abs(), (one.y - other.y).abs()) > 0.999
        )
      }
    }

    town = roll.end()
  }
}

// The smallest turn that takes the spokes from one pose to the other.
fn turn_by_eye(spokes: Spokes, from: Pose, to: Pose) -> F64 {
  spacing = 60.0 / F64(spokes)
  (to.turn - from.turn + spacing / 2.0).floor_mod(spacing) - spacing / 2.0
}

test "from one frame of film to the next, any wheel's spokes show the turn that moved its wagon" (
  wheel: Wheel,
  gap: Gap,
  start: u8,
) {
  // It's longer than any on a map, so that no fence gets in the way.
  street = Street { heading: :east, line: 0, first: -10, last: 300 }
  scene = Scene("An open road", "", 1, :crossroads, [Wagon { wheel, street, start, mark: 0 }])
  roll = scene.roll(scene.opening, gap)
  (before, after) = (still_poses(scene, roll.start())[0], still_poses(scene, roll.end())[0])
  expect turn_by_eye(wheel.spokes, before, after) == F64(wheel.apparent_turn(gap))
}

test "at 30 pictures a second or more, spokes seem to turn the way that their wagon is rolling" (
  index: SceneIndex,
  gaps: List<Gap>,
) {
  scene = scenes[index]
  var town = scene.opening
  for gap in gaps[..min(gaps.size, 4)] {
    roll = scene.roll(town, gap)
    for rate in [30.0, 60.0, 144.0] {
      step = 1000.0 / rate / rolling_milliseconds(roll)
      for moment in 0..=20 {
        progress = F64(moment) / 20.0
        before = rolling_poses(scene, roll, progress)
        after = rolling_poses(scene, roll, min(progress + step, 1.0))
        for i, wagon in scene.wagons {
          seen = turn_by_eye(wagon.wheel.spokes, before[i], after[i])
          expect seen.sign() == (after[i].place - before[i].place).sign()
        }
      }
    }

    town = roll.end()
  }
}
