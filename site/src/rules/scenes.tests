import ../helpers/models { can_finish_within, shot }
import ./film { Film }
import ./solver
import ./traffic { Obstacle }
import ./wheel { Gap }

// These were found by a separate program, which shares no code with the rules here.
const answers: List<List<Gap>> = [
  [4, 3],
  [8],
  [5, 8],
  [9, 6],
  [3, 2],
  [3, 8],
  [1, 8],
  [9, 3, 9],
  [2, 7, 7],
  [5, 4],
  [1, 6, 8],
  [1, 5, 8, 3],
]

test "every scene can be finished at par, and in no fewer frames" {
  expect answers.size == scenes.size
  for i, scene in scenes {
    expect answers[i].size == scene.par and shot(i + 1, answers[i]).is_finished()
    expect solver.solve(Film(scene))?.size == scene.par
    expect can_finish_within(Film(scene), scene.par)
    expect not can_finish_within(Film(scene), scene.par - 1)
  }
}

// Everything that stops a wagon short when a scene is shot at par.
fn obstacles(number: Int) -> List<Obstacle> {
  shot(number, answers[number - 1]).frames.flat_map(frame => {
    List
      .filled_by(frame.roll.goals.size, wagon => frame.roll.stopped_by(wagon))
      .filter_map(it => it)
  })
}

test "the tips tell the truth" {
  expect scenes[2].wagons[0].wheel.is_tie(5)
  expect obstacles(4) == [:street_end]
  expect not shot(5, [2, 3]).is_finished()
  expect obstacles(7).any(it => it is :wagon(_))
  expect obstacles(8).any(it => it is :standoff(_))
  expect not shot(10, [4, 5]).is_finished()
  expect obstacles(11).any(it => it is :wagon(_))
}
