// A map and the wagons on it, as they're set out in the workshop. It may not make a puzzle yet.
import ./maps { TownMap }
import ./scene { Scene, Wagon, starting_spots }
import ./town { Spot, Street }
import ./wheel { Wheel }

pub const most_wagons = 4

pub type Layout { pub readonly map: TownMap, pub readonly wagons: List<Wagon> }
  claim 1 <= @wagons.size <= most_wagons
  claim every wagon in @wagons { belongs_on(@map, wagon) }

fn belongs_on(map: TownMap, wagon: Wagon) -> Bool {
  map.streets.has(wagon.street) and wagon.street.has(wagon.start) and wagon.street.has(wagon.mark)
}

// Returns none if there are too few wagons or too many, or one is off the map's streets.
pub fn Layout.checked(map: TownMap, take wagons: List<Wagon>) -> Layout? {
  if not 1 <= wagons.size <= most_wagons { return none }
  if not wagons.all(wagon => belongs_on(map, wagon)) { return none }
  Layout { map, wagons }
}

pub fn Layout.copying(scene: Scene) -> Layout {
  Layout.checked(scene.map, scene.wagons) else panic("a wagon is off its scene's map")
}

pub fn Layout.wheels(self) -> List<Wheel> { @wagons.map(wagon => wagon.wheel) }

pub fn Layout.starts(self) -> List<Spot> { starting_spots(@wagons) }

pub fn Layout.marks(self) -> List<Spot> {
  @wagons.map(wagon => Spot { street: wagon.street, place: wagon.mark })
}

// The two things that a wagon has on its street.
pub table Piece | title: Str {
  start         | "Start"
  mark          | "Mark"
}

pub fn Layout.place(edit self, wagon: Int, piece: Piece, place: Int) {
  require @wagons[wagon].street.has(place)

  match piece {
    :start => @wagons[wagon].start = place
    :mark => @wagons[wagon].mark = place
  }
}

pub fn Layout.with_marks(self, marks: [Spot]) -> Layout {
  require marks.size == @wagons.size
  require every i, wagon in @wagons { wagon.street.has(marks[i].place) }

  wagons = List.filled_by(marks.size, i => Wagon { ..@wagons[i], mark: marks[i].place })
  Layout { map: @map, wagons }
}

pub fn Layout.set_wheel(edit self, wagon: Int, wheel: Wheel) { @wagons[wagon].wheel = wheel }

// The position of a wagon's street among the map's.
pub fn Layout.street_number(self, wagon: Int) -> Int {
  @map.streets.find(@wagons[wagon].street) else panic("a wagon is off the map")
}

pub fn Layout.set_street(edit self, wagon: Int, number: Int) {
  @wagons[wagon] = moved_to(@wagons[wagon], @map.streets[number])
}

// On a map with fewer streets, some wagons have to share.
pub fn Layout.set_map(edit self, map: TownMap) {
  wagons = List.filled_by(@wagons.size, i => {
    moved_to(@wagons[i], map.streets[@street_number(i) % map.streets.size])
  })

  self = Layout { map, wagons }
}

// The start and the mark keep their places, or take the nearest that the street has.
fn moved_to(wagon: Wagon, street: Street) -> Wagon {
  Wagon {
    ..wagon,
    street,
    start: wagon.start.clamp(street.first, street.last),
    mark: wagon.mark.clamp(street.first, street.last),
  }
}

// The newcomer takes the emptiest street, and a start and a mark that are nobody else's.
pub fn Layout.add_wagon(edit self) {
  require @wagons.size < most_wagons

  street = @map.streets.min_by(it => @wagons.count(wagon => wagon.street == it))
    else panic("a map has no streets")
  taken = (@starts() + @marks()).map(spot => spot.square())
  var free = List<Int>()
  for place in street.first..=street.last {
    if not taken.has(street.square(place)) { free.push(place) }
  }

  @wagons.push(Wagon {
    wheel: Wheel { spokes: 6, speed: 1 },
    street,
    start: free[0],
    mark: free[1],
  })
}

pub fn Layout.remove_wagon(edit self, wagon: Int) {
  require @wagons.size > 1

  @wagons.remove(wagon)
}
