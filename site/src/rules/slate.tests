import ../helpers/models { can_finish_within, gaps_of, random_layout }
import ./verdict

expect Slate.parse("12") == :numbered(12)

expect Slate.parse(each("", "0", "13", "-1", "one", "i", "i0", "i1000", "99999999999999999999"))
  is none

expect Slate.numbered(11).next(3) == :numbered(12)
expect Slate.numbered(12).next(3) == :improvised(1)
expect Slate.improvised(999).next(3) == :improvised(1)

test "any slate reads back from its code" (number: SceneNumber, seed: Seed) {
  for slate in [Slate.numbered(number), :improvised(seed)] {
    expect Slate.parse(slate.code()) == slate
  }

  layout = verdict.fix_marks(random_layout(seed)) else return
  made = Homemade.checked(Design { title: "Hay", layout }) else panic("it isn't playable")
  expect Slate.parse(Slate.homemade(made).code()) == :homemade(made)
}

test "a homemade scene opens just if it's playable, and then takes its par and no fewer frames" {
  set_time_limit(120s)
  for seed in 0..150 {
    design = Design { title: "Hay", layout: random_layout(seed) }
    opened = Slate.parse(design.code())
    expect (opened is not none) == (verdict.judge(design.layout) is :playable(_, _))
    scene = opened?.scene() else continue
    expect scene.wagons == design.layout.wagons and scene.map == design.layout.map
    expect can_finish_within(Film(scene), scene.par)
    expect not can_finish_within(Film(scene), scene.par - 1)
  }
}

expect gaps_of(read_film(scenes[0], "12x3")) == [1, 2]
expect gaps_of(read_film(scenes[0], "10")) == [1]
expect gaps_of(read_film(scenes[0], "11111")) == [1, 1, 1]
expect gaps_of(read_film(scenes[0], "431")) == [4, 3]

test "any film reads back from its code" (number: SceneNumber, gaps: List<Gap>) {
  var film = Film(scenes[number - 1])
  for gap in gaps { _ = film.shoot(gap) }
  expect read_film(film.scene, film_code(film)) == film
}
