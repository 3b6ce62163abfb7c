// For tests of the rules: slow, plain models of them, and things to try them on.
import codec
import random
import ../rules/film { Film }
import ../rules/layout { Layout }
import ../rules/maps { TownMap }
import ../rules/scene { Scene, Wagon }
import ../rules/scenes { scenes }
import ../rules/wheel { Gap, Spokes, Wheel, all_gaps }

// Returns none if there are more gaps than can be shot.
pub fn replay(scene: Scene, gaps: [Gap]) -> Film? {
  var film = Film(scene)
  for gap in gaps {
    if not film.shoot(gap) { return none }
  }

  film
}

// A film of the written scene that has this number.
pub fn shot(number: Int, gaps: [Gap]) -> Film {
  replay(scenes[number - 1], gaps) else panic("the film ran out")
}

pub fn gaps_of(film: Film) -> List<Gap> { film.frames.map(frame => frame.gap) }

// Tries every film of up to this many more frames, without the solver.
pub fn can_finish_within(film: Film, frames: Int) -> Bool {
  if film.is_finished() { return true }
  frames > 0 and all_gaps().any(gap => {
    var longer = copy film
    longer.shoot(gap) and can_finish_within(longer, frames - 1)
  })
}

// Any layout that the workshop allows, whether or not it's playable.
pub fn random_layout(seed: Int) -> Layout {
  var dice = random.new(seed)
  map = TownMap.all[dice.below(TownMap.all.size)]
  spoke_counts: List<Spokes> = [4, 5, 6, 10, 12]
  var wagons = List<Wagon>()
  for _ in 0..=dice.below(4) {
    street = map.streets[dice.below(map.streets.size)]
    squares = street.last - street.first + 1
    wagons.push(Wagon {
      wheel: Wheel { spokes: spoke_counts[dice.below(5)], speed: 1 + dice.below(9) },
      street,
      start: street.first + dice.below(squares),
      mark: street.first + dice.below(squares),
    })
  }

  Layout.checked(map, wagons) else panic("the layout is off its map")
}

// The code of scene 2 with Bess's mark a square further forward. Gaps 4 and 4 finish it at par.
pub fn homemade_code(title: Str) -> Text { "h000200060303070104030803{codec.hex(title)}z" }
