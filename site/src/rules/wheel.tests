fn turns(spokes: Spokes, speed: Speed) -> List<Int> {
  all_gaps().map(gap => Wheel { spokes, speed }.apparent_turn(gap))
}

expect turns(6, 1) == [1, 2, 3, 4, 0, -4, -3, -2, -1]
expect turns(4, 2) == [2, 4, 6, -7, -5, -3, -1, 1, 3]
expect turns(12, 4) == [-1, -2, 2, 1, 0, -1, -2, 2, 1]

test "a tie is told apart from a wheel that lands on its own picture" {
  wheel = Wheel { spokes: 5, speed: 2 }
  expect wheel.apparent_turn(3) == 0 and wheel.is_tie(3)
  expect wheel.apparent_turn(6) == 0 and not wheel.is_tie(6)
}

// The steps of the rim that have a spoke on them after a turn.
fn picture(spokes: Spokes, turn: Int) -> List<Int> {
  List.filled_by(spokes, spoke => (spoke * 60 / spokes + turn).floor_mod(60)).sorted()
}

// Tries larger and larger turns each way, until one gives the picture on the film.
fn turn_by_eye(spokes: Spokes, true_turn: Int) -> Int {
  on_film = picture(spokes, true_turn)
  for size in 0..60 {
    match (picture(spokes, size) == on_film, picture(spokes, -size) == on_film) {
      (true, true) => return 0
      (true, false) => return size
      (false, true) => return -size
      (false, false) => continue
    }
  }

  panic("no turn gives that picture")
}

test "every wheel at every gap agrees with a comparison of the pictures" {
  counts: List<Spokes> = [4, 5, 6, 10, 12]
  for spokes in counts {
    for speed in 1..=9 {
      expect turns(spokes, speed) == List.filled_by(9, i => turn_by_eye(spokes, speed * (i + 1)))
    }
  }
}
