// What the page says about the wagons.
import ./film { Film }
import ./maps { TownMap }
import ./scene { Scene, highest_par, role_of }
import ./solver { Hint }
import ./traffic { Obstacle, Roll }
import ./verdict { Verdict }
import ./wheel { Gap, Wheel }

pub fn signed(number: Int) -> Text {
  if number > 0 { "+{number}" } else if number < 0 { "−{-number}" } else { "0" }
}

pub fn seeming_turn(wheel: Wheel, gap: Gap) -> Text {
  if wheel.is_tie(gap) { "tie" } else { signed(wheel.apparent_turn(gap)) }
}

// How far a wagon is from its mark.
pub fn need(film: Film, wagon: Int) -> Text {
  squares = film.scene.wagons[wagon].mark - film.town().spots[wagon].place
  if squares == 0 { "is parked" } else { "needs {signed(squares)}" }
}

// The town, for someone who can't see it.
pub fn town_summary(film: Film) -> Text {
  needs = List.filled_by(film.scene.wagons.size, i => "{role_of(i).title} {need(film, i)}")
  "The town. {needs.join(", ")}."
}

pub fn illusion(wheel: Wheel, gap: Gap) -> Text {
  turned = "Turns {wheel.true_turn(gap).with_noun("step", "steps")}"
  if wheel.is_tie(gap) { return "{turned}, which is a tie." }
  "{turned}, which looks like {signed(wheel.apparent_turn(gap))}."
}

// The chart's flags, for someone who can't see them.
pub fn stopped_short(roll: Roll) -> Text? {
  wagons = List.filled_by(roll.goals.size, i => i).filter(i => roll.stopped_by(i) is not none)
  if wagons.is_empty() { return none }
  "Stopped short: {wagons.map(i => role_of(i).title).join(", ")}"
}

// Where a wagon would really end up, and why.
pub fn outcome(scene: Scene, roll: Roll, wagon: Int) -> Text {
  distance = roll.distance(wagon)
  rolls = "Rolls {distance.abs()} {if distance > 0 { "forward" } else { "back" }}"
  what_happens = match roll.stopped_by(wagon) {
    none => if distance == 0 { "Stays still" } else { rolls }
    some(:standoff(other)) if distance == 0 => "Held in a standoff with {role_of(other).title}"
    some(:standoff(other)) => "{rolls}, to a standoff with {role_of(other).title}"
    some(obstacle) if distance == 0 => "Blocked by {blocker(obstacle)}"
    some(obstacle) => "{rolls}, up to {blocker(obstacle)}"
  }

  is_parked = roll.end().spots[wagon].place == scene.wagons[wagon].mark
  if is_parked { "{what_happens}. On the mark!" } else { "{what_happens}." }
}

fn blocker(obstacle: Obstacle) -> Str {
  match obstacle {
    :street_end => "the fence"
    :wagon(other) | :standoff(other) => role_of(other).title
  }
}

pub fn standing(film: Film) -> Text {
  if film.can_shoot() {
    return "{film.frames_left().with_noun("frame", "frames")} left."
  }

  if not film.is_finished() { return "Out of film! Undo a frame, or retake." }
  parked = "All parked in {film.frames.size.with_noun("frame", "frames")}"
  if film.is_at_par() { return "{parked}, the fewest possible!" }
  "{parked}. It can be done in {film.scene.par}."
}

pub fn advice(hint: Hint) -> Text {
  match hint {
    :try_gap(gap) => "Try gap {gap}."
    :cut_to(0) => "A dead end. Retake from the start."
    :cut_to(kept) => "A dead end. Cut back to frame {kept}."
  }
}

pub fn ruling(verdict: Verdict) -> Text {
  match verdict {
    :same_start(one, other) => "{pair(one, other)} start on the same square."
    :same_mark(one, other) => "{pair(one, other)} have the same mark."
    :parked => "Everyone is already parked."
    :out_of_reach => "This can't be finished in {highest_par} frames."
    :playable(par, ways) => "Par {par}, in {ways.with_noun("way", "ways")}."
  }
}

fn pair(one: Int, other: Int) -> Text { "{role_of(one).title} and {role_of(other).title}" }

// The arrow is the way that a wagon faces there, in the picture.
pub fn street_name(map: TownMap, number: Int) -> Text {
  heading = map.streets[number].heading
  order = ["First", "Second"][map.streets[..number].count(street => street.heading == heading)]
  if heading == :east { "{order} Street ↘" } else { "{order} Avenue ↗" }
}
