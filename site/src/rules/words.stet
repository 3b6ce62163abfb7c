// What the page says about the wagons.
import ./film { Film }
import ./scene { role_of }
import ./wheel { Gap, Wheel }

pub fn signed(number: Int) -> Text {
  if number > 0 { "+{number}" } else if number < 0 { "−{-number}" } else { "0" }
}

pub fn seeming_turn(wheel: Wheel, gap: Gap) -> Text {
  if wheel.is_tie(gap) { "tie" } else { signed(wheel.apparent_turn(gap)) }
}

// How far a wagon is from its mark.
pub fn need(film: Film, wagon: Int) -> Text {
  squares = film.scene.wagons[wagon].mark - film.town().spots[wagon].place
  if squares == 0 { "is parked" } else { "needs {signed(squares)}" }
}

// The town, for someone who can't see it.
pub fn town_summary(film: Film) -> Text {
  needs = List.filled_by(film.scene.wagons.size, i => "{role_of(i).title} {need(film, i)}")
  "The town. {needs.join(", ")}."
}
