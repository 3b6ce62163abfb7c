import ../rules/scenes { scenes }

// At gap 8, Ada rolls from 3 to 7, and Bess from 8 to 2 once Ada has cleared the crossing.
fn places_at(progress: F64) -> List<F64> {
  rolling_poses(scenes[1].roll(scenes[1].opening, 8), progress).map(pose => pose.place)
}

expect places_at(0.0) == [3.0, 8.0]
expect places_at(0.5) == [6.5, 5.5]
expect places_at(1.0) == [7.0, 2.0]
