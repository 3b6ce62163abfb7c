// Makes up scenes. The marks are wherever a short film leaves the wagons, so each can be finished.
import random { Rng }
import ./maps { TownMap }
import ./scene { Par, Scene, Wagon, starting_spots }
import ./solver { routes }
import ./town { Street, Town }
import ./wheel { Spokes, Wheel, all_gaps }

pub const seed_count = 999

pub type Seed = Int where 1 <= it <= seed_count

const troubles: List<Text> = [
  "Trouble", "Showdown", "Muddle", "Stampede", "Sundown", "Mix-Up", "Hold-Up", "Ruckus",
]

const towns: List<Text> = [
  "Dry Gulch", "Spoke Creek", "Axle Flats", "Flicker Ridge", "Fort Sprocket", "Hub City",
]

// The same seed always gives the same scene.
pub fn improvise(seed: Seed) -> Scene {
  var rng = random.new(seed)
  title = "{troubles[rng.below(troubles.size)]} at {towns[rng.below(towns.size)]}"
  map = TownMap.all[rng.below(TownMap.all.size)]
  par: Par = 2 + rng.below(2)
  loop {
    if try_casting(map, par, edit rng) is some(wagons) {
      return Scene(
        title,
        "Nobody wrote this scene, but it can be finished in {par} frames.",
        par,
        map,
        wagons,
      )
    }
  }
}

// Returns none if the wagons that it happens to pick make a poor puzzle.
fn try_casting(map: TownMap, par: Par, edit rng: Rng) -> List<Wagon>? {
  var spoke_counts: List<Spokes> = [4, 5, 6, 10, 12]
  rng.shuffle(edit spoke_counts)
  var wagons = List<Wagon>()
  for i, street in streets_to_cast(map) {
    start = street.first + rng.below(street.last - street.first + 1)
    wagons.push(Wagon {
      wheel: lively_wheel(spoke_counts[i], edit rng),
      street,
      start,
      mark: start,
    })
  }

  opening = try Town.checked(starting_spots(wagons))
  endings = routes(Scene("", "", par, map, wagons), opening, par)
    .filter(route => route.gaps.size == par and is_worth_reaching(opening, route.town))
  ending = try rng.choice(endings)
  for i in 0..wagons.size { wagons[i].mark = ending.town.spots[i].place }
  wagons
}

// A street for each wagon. Every street gets one, and in the Narrows two have to share the first.
fn streets_to_cast(map: TownMap) -> List<Street> {
  if map == :narrows { [map.streets[0]] + map.streets } else { map.streets }
}

// At some speeds a wheel hardly ever seems to turn, which would leave the player no choices.
fn lively_wheel(spokes: Spokes, edit rng: Rng) -> Wheel {
  loop {
    wheel = Wheel { spokes, speed: 1 + rng.below(7) }
    if Set.of(all_gaps().map(gap => wheel.apparent_turn(gap))).size >= 5 { return wheel }
  }
}

// Every wagon has some way to go, and one can't simply be driven into the fence.
fn is_worth_reaching(opening: Town, ending: Town) -> Bool {
  for i, spot in ending.spots {
    if (spot.place - opening.spots[i].place).abs() < 2 { return false }
    if spot.place == spot.street.first or spot.place == spot.street.last { return false }
  }

  true
}
