import ../rules/scenes { scenes }
import ../rules/wheel { Gap }
import ./lens { stance_on }

// At gap 8, Ada rolls from 3 to 7, and Bess from 8 to 2 once Ada has cleared the crossing.
fn places_at(progress: F64) -> List<F64> {
  rolling_poses(scenes[1].roll(scenes[1].opening, 8), progress).map(pose => pose.place)
}

expect places_at(0.0) == [3.0, 8.0]
expect places_at(0.5) == [6.5, 5.5]
expect places_at(1.0) == [7.0, 2.0]

type SceneIndex = Int where 0 <= it < scenes.size

test "wagons are drawn at least a square apart all through a roll" (
  index: SceneIndex,
  gaps: List<Gap>,
) {
  scene = scenes[index]
  var town = scene.opening
  for gap in gaps[..min(gaps.size, 4)] {
    roll = scene.roll(town, gap)
    for moment in 0..=20 {
      poses = rolling_poses(roll, F64(moment) / 20.0)
      stances = List.filled_by(poses.size, i => stance_on(scene.wagons[i].street, poses[i].place))
      for i, one in stances {
        expect stances[..i].all(
          other => max((one.x - other.x).abs(), (one.y - other.y).abs()) > 0.999
        )
      }
    }

    town = roll.end()
  }
}
