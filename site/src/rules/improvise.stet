// Makes up scenes. The marks are wherever a short film leaves the wagons, so each can be finished.
import random { Rng }
import ./scene { Par, Scene, Wagon }
import ./scenes { crossroads, high_street, narrows, town_square, two_trails }
import ./solver { routes }
import ./town { Spot, Street, Town }
import ./wheel { Spokes, Wheel, all_gaps }

pub const seed_count = 999

pub type Seed = Int where 1 <= it <= seed_count

const maps: List<List<Street>> = [crossroads, high_street, two_trails, narrows, town_square]

const troubles: List<Text> = [
  "Trouble", "Showdown", "Muddle", "Stampede", "Sundown", "Mix-Up", "Hold-Up", "Ruckus",
]

const towns: List<Text> = [
  "Dry Gulch", "Spoke Creek", "Axle Flats", "Flicker Ridge", "Fort Sprocket", "Hub City",
]

// The same seed always gives the same scene.
pub fn improvise(seed: Seed) -> Scene {
  var rng = random.new(seed)
  title = "{troubles[rng.below(troubles.size)]} at {towns[rng.below(towns.size)]}"
  streets = maps[rng.below(maps.size)]
  par: Par = 2 + rng.below(2)
  loop {
    if try_casting(streets, par, edit rng) is some(wagons) {
      return Scene(
        title,
        "Nobody wrote this scene, but it can be finished in {par} frames.",
        par,
        wagons,
      )
    }
  }
}

// Returns none if the wagons that it happens to pick make a poor puzzle.
fn try_casting(streets: [Street], par: Par, edit rng: Rng) -> List<Wagon>? {
  var spoke_counts: List<Spokes> = [4, 5, 6, 10, 12]
  rng.shuffle(edit spoke_counts)
  var wagons = List<Wagon>()
  for i, street in streets {
    start = street.first + rng.below(street.last - street.first + 1)
    wagons.push(Wagon {
      wheel: lively_wheel(spoke_counts[i], edit rng),
      street,
      start,
      mark: start,
    })
  }

  opening = try Town.checked(wagons.map(wagon => Spot { street: wagon.street, place: wagon.start }))
  endings = routes(Scene("", "", par, wagons), opening, par)
    .filter(route => route.gaps.size == par and is_worth_reaching(opening, route.town))
  ending = try rng.choice(endings)
  for i in 0..wagons.size { wagons[i].mark = ending.town.spots[i].place }
  wagons
}

// At some speeds a wheel hardly ever seems to turn, which would leave the player no choices.
fn lively_wheel(spokes: Spokes, edit rng: Rng) -> Wheel {
  loop {
    wheel = Wheel { spokes, speed: 1 + rng.below(7) }
    if Set.of(all_gaps().map(gap => wheel.apparent_turn(gap))).size >= 5 { return wheel }
  }
}

// Every wagon has some way to go, and one can't simply be driven into the fence.
fn is_worth_reaching(opening: Town, ending: Town) -> Bool {
  for i, spot in ending.spots {
    if (spot.place - opening.spots[i].place).abs() < 2 { return false }
    if spot.place == spot.street.first or spot.place == spot.street.last { return false }
  }

  true
}
