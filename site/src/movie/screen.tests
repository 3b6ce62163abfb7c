import ../rules/scenes { scenes }
import ../rules/wheel { all_gaps }

test "in every scene, each wheel turns by its own speed times the gap from picture to picture" {
  for scene in scenes {
    for gap in all_gaps() {
      frame = Frame { gap, roll: scene.roll(scene.opening, gap) }
      for picture in [0, 59, 4000] {
        before = action_poses(scene, frame, 0.4, picture)
        after = action_poses(scene, frame, 0.5, picture + 1)
        for i, wagon in scene.wagons {
          expect (after[i].turn - before[i].turn).floor_mod(60.0)
            == F64(wagon.wheel.speed * gap % 60)
        }
      }
    }
  }
}

test "a clip of a roll takes the wagons from where its frame found them to where it left them" {
  // At gap 8, Ada rolls from 3 to 7, and Bess from 8 to 2.
  frame = Frame { gap: 8, roll: scenes[1].roll(scenes[1].opening, 8) }
  expect action_poses(scenes[1], frame, 0.0, 0).map(pose => pose.place) == [3.0, 8.0]
  expect action_poses(scenes[1], frame, 0.95, 0).map(pose => pose.place) == [7.0, 2.0]
}
