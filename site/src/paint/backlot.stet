// Lays out the buildings and plants round a scene's streets, where they hide nothing that matters.
import random
import ../rules/scene { Scene }
import ../rules/town { Square, Street }
import ./lens { Lens, Stance, stance_on }

pub type Shop = saloon | bank | hotel | sheriff | livery | goods | barber
pub type Prop = building(Shop) | cactus | rock | tuft | barrel

// `variety` goes from 0 to 1, and keeps props of one kind from looking alike.
pub data Placed { prop: Prop, stance: Stance, variety: F64 }

// A building is two squares long, and stands a square back from the street that it faces.
fn footprint(street: Street, place: Int) -> List<Square> {
  back = if street.heading == :east { 1 } else { -1 }
  [place, place + 1].map(along => Street { ..street, line: street.line + back }.square(along))
}

// Whether something this many squares tall would stand on a street, or in front of one.
fn hides_street(paved: Set<Square>, square: Square, height: Int) -> Bool {
  for west in 0..=height {
    for north in max(west - 1, 0)..=min(west + 1, height) {
      if paved.has(Square { x: square.x - west, y: square.y + north }) { return true }
    }
  }

  false
}

fn paved_squares(streets: [Street]) -> Set<Square> {
  Set.of(
    streets.flat_map(
      street => List.filled_by(street.last - street.first + 1, i => street.square(street.first + i))
    )
  )
}

// A scene always gets the same props.
pub fn props_for(scene: Scene) -> List<Placed> {
  seed = scene.wagons.sum(wagon => wagon.wheel.spokes * 97 + wagon.start * 13 + wagon.mark)
  props_round(scene.map.streets, seed)
}

// They're listed from the farthest to the nearest.
pub fn props_round(streets: [Street], seed: Int) -> List<Placed> {
  var rng = random.new(seed)
  paved = paved_squares(streets)
  var built_on = Set<Square>()
  props = buildings(streets, paved, edit built_on, edit rng) + plants(paved, built_on, edit rng)
  camera = Lens.fitting(streets)
  props
    .filter(placed => camera.shows(placed.stance.at(0.0, 0.0)))
    .sorted_by(placed => placed.stance.nearness())
}

fn buildings(
  streets: [Street],
  paved: Set<Square>,
  edit built_on: Set<Square>,
  edit rng: random.Rng,
) -> List<Placed> {
  var found = List<Placed>()
  var shops: List<Shop> = Shop.all
  rng.shuffle(edit shops)
  for street in streets {
    for place in street.first..street.last {
      squares = footprint(street, place)
      if squares.any(square => built_on.has(square) or hides_street(paved, square, 1)) { continue }
      shop = shops.pop() else return found
      for square in squares { built_on.add(square) }
      stance = stance_on(street, F64(place) + 0.5).moved(0.0, -1.2)
      found.push(Placed { prop: :building(shop), stance, variety: rng.float() })
    }
  }

  found
}

fn plants(paved: Set<Square>, built_on: Set<Square>, edit rng: random.Rng) -> List<Placed> {
  var found = List<Placed>()
  for x in -5..17 {
    for y in -5..17 {
      square = Square { x, y }
      if paved.has(square) or built_on.has(square) { continue }
      prop: Prop = match rng.below(100) {
        0..=13 if not hides_street(paved, square, 1) => :cactus
        14..=19 => :rock
        20..=22 => :barrel
        23..=50 => :tuft
        else => continue
      }

      stance = Stance { x: F64(x) + 0.3 * rng.float() - 0.15, y: F64(y) + 0.3 * rng.float() - 0.15 }
      found.push(Placed { prop, stance, variety: rng.float() })
    }
  }

  found
}
