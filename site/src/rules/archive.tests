import ../helpers/models { gaps_of }
import ./solver
import ./wheel { Gap }

fn best_after(codes: [Str]) -> Text? {
  var archive = Archive {}
  for code in codes { archive.offer(1, read_film(scenes[0], code)) }
  archive.best(1).map(film => film_code(film))
}

expect best_after(["4"]) is none
expect best_after(["421", "43"]) == "43"
expect best_after(["43", "421", "1", "34"]) == "43"

test "a saved film that doesn't finish its scene counts for nothing" {
  archive = Archive {
    films: Map.of([(1, "34"), (2, "7"), (3, "58"), (40, "1")], it => (it.0, Text(it.1))),
  }

  expect archive.finished_films().map(film => film.scene.title)
    == ["A Stranger Rolls In", "Of Two Minds"]
  expect archive.first_unfinished() == 2
}

test "a film of another scene doesn't push out a scene's best" {
  var archive = Archive()
  archive.offer(1, read_film(scenes[0], "421"))
  archive.offer(1, read_film(scenes[1], "8"))
  expect archive.best(1).map(film => gaps_of(film)) == [4, 2, 1]
}

test "any archive's films come back from the names of its reels alone" (
  offers: List<(SceneNumber, Gap)>,
) {
  var archive = Archive()
  for (number, first_gap) in offers[..min(offers.size, 3)] {
    var film = read_film(scenes[number - 1], "{first_gap}")
    for gap in solver.solve(film) else [] { _ = film.shoot(gap) }
    archive.offer(number, film)
  }

  reels = archive.reels().filter_map(reel => Reel.parse(reel.name()))
  expect Archive().with_reels(reels).finished_films() == archive.finished_films()
}

// People have files with such names, so their form mustn't change.
expect Reel.parse("12-1583") == Reel { number: 12, code: "1583" }
expect Reel.parse(each("", "1", "-43", "0-43", "13-43", "i1-15")) is none
expect Archive().with_reels([Reel { number: 2, code: "43" }]) == Archive()
