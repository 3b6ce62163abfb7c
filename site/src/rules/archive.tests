fn best_after(codes: [Str]) -> Text? {
  var archive = Archive {}
  for code in codes { archive.offer(1, read_film(scenes[0], code)) }
  archive.best(1).map(film => film_code(film))
}

expect best_after(["4"]) is none
expect best_after(["421", "43"]) == "43"
expect best_after(["43", "421", "1", "34"]) == "43"

test "a saved film that doesn't finish its scene counts for nothing" {
  archive = Archive {
    films: Map.of([(1, "34"), (2, "7"), (3, "58"), (40, "1")], it => (it.0, Text(it.1))),
  }

  expect archive.finished_films().map(film => film.scene.title)
    == ["A Stranger Rolls In", "Of Two Minds"]
  expect archive.first_unfinished() == 2
}

test "a film of another scene doesn't push out a scene's best" {
  var archive = Archive()
  archive.offer(1, read_film(scenes[0], "421"))
  archive.offer(1, read_film(scenes[1], "8"))
  expect archive.best(1)?.gaps() == [4, 2, 1]
}
