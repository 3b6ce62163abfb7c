import ../helpers/models { gaps_of, replay }
import ./maps { TownMap }
import ./scene { Wagon }
import ./wheel { Wheel }

// Gaps 1 to 9 roll this wagon by 1, 2, 3, 4, 0, -4, -3, -2 and -1.
fn new_film() -> Film {
  street = TownMap.crossroads.streets[0]
  wagon = Wagon { wheel: Wheel { spokes: 6, speed: 1 }, street, start: 1, mark: 8 }
  Film(Scene("A test", "", 2, :crossroads, [wagon]))
}

fn after(gaps: [Gap]) -> Film? { replay(new_film().scene, gaps) }

expect after([4, 8])?.town().places() == [3]
expect after([4, 3])?.is_finished() == true

test "rolling over a mark doesn't finish the scene" {
  expect after([4, 4])?.is_finished() == false
  expect after([4, 4, 9])?.is_finished() == true
}

test "nothing more is shot once the scene is finished, or the film has run out" {
  expect after([4, 3, 1]) is none
  expect after([1, 1, 1])?.frames_left() == 0
  expect after([1, 1, 1, 4]) is none
}

test "a cut gives back the frames, and puts the wagons where they were" {
  var film = after([1, 2, 3]) else panic("three frames fit")
  film.cut_to(1)
  expect gaps_of(film) == [1] and film.frames_left() == 2 and film.town().places() == [2]
  film.cut_to(0)
  expect film == new_film()
}
