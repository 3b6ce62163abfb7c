expect Slate.parse("12") == :numbered(12)

expect Slate.parse(each("", "0", "13", "-1", "one", "i", "i0", "i1000", "99999999999999999999"))
  is none

expect Slate.numbered(11).next() == :numbered(12)
expect Slate.numbered(12).next() == :improvised(1)
expect Slate.improvised(999).next() == :improvised(1)

test "any slate reads back from its code" (slate: Slate) {
  expect Slate.parse(slate.code()) == slate
}

expect read_film(scenes[0], "12x3").gaps() == [1, 2]
expect read_film(scenes[0], "10").gaps() == [1]
expect read_film(scenes[0], "11111").gaps() == [1, 1, 1]
expect read_film(scenes[0], "431").gaps() == [4, 3]

test "any film reads back from its code" (number: SceneNumber, gaps: List<Gap>) {
  var film = Film(scenes[number - 1])
  for gap in gaps { _ = film.shoot(gap) }
  expect read_film(film.scene, film_code(film)) == film
}
