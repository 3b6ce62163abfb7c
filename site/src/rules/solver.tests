import ../helpers/models { shot }

// In the first scene Ada has seven squares to go, in three frames of at most four.
expect hint(shot(1, [4])) == :try_gap(3)
expect hint(shot(1, [1, 1])) == :cut_to(1)
expect hint(shot(1, [5, 5, 5])) == :cut_to(1)
expect hint(shot(1, [4, 3])) is none

// Tries every film that could follow, with none of the solver's shortcuts.
fn fewest_frames(film: Film) -> Int? {
  if film.is_finished() { return 0 }
  all_gaps()
    .filter_map(gap => {
      var longer = copy film
      if not longer.shoot(gap) { return none }
      fewest_frames(longer).map(frames => frames + 1)
    })
    .min()
}

test "the solver agrees with trying every film" {
  for gap in all_gaps() {
    for number in [1, 4, 5, 7, 10] {
      film = shot(number, [gap])
      expect solve(film)?.size == fewest_frames(film)
    }
  }
}

type SceneNumber = Int where 1 <= it <= 12

test "following the hints finishes a scene after any mistakes" (
  number: SceneNumber,
  mistakes: List<Gap>,
) {
  var film = shot(number, [])
  for gap in mistakes { _ = film.shoot(gap) }
  for _ in 0..=film.scene.frames() {
    match hint(film) {
      some(:try_gap(gap)) => expect film.shoot(gap)
      some(:cut_to(kept)) => film.cut_to(kept)
      none => break
    }
  }

  expect film.is_finished()
}
