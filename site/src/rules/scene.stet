// A puzzle: some wagons, their marks, and a few frames in which to park them.
import ./maps { TownMap }
import ./town { Spot, Street, Town }
import ./traffic { Roll }
import ./wheel { Gap, Wheel }

// A scene's wagons play these parts, in this order.
pub table Role | title: Str | initial: Str {
  ada          | "Ada"      | "A"
  bess         | "Bess"     | "B"
  clem         | "Clem"     | "C"
  dot          | "Dot"      | "D"
}

pub fn role_of(wagon: Int) -> Role { Role.all[wagon] }

pub data Wagon { wheel: Wheel, street: Street, start: Int, mark: Int }

pub fn starting_spots(wagons: [Wagon]) -> List<Spot> {
  wagons.map(wagon => Spot { street: wagon.street, place: wagon.start })
}

// The fewest frames in which a scene can be finished.
pub type Par = Int where 1 <= it <= highest_par

pub const highest_par = 4

pub type Scene {
  pub readonly title: Text,
  pub readonly tip: Text,
  pub readonly par: Par,
  pub readonly map: TownMap,
  pub readonly wagons: List<Wagon>,
  pub readonly opening: Town,
}
  claim @opening.spots.size == @wagons.size
  claim every i, wagon in @wagons {
    @opening.spots[i].street == wagon.street and @opening.spots[i].place == wagon.start
  }

pub fn Scene.new(title: Str, tip: Str, par: Par, map: TownMap, wagons: [Wagon]) -> Scene {
  opening =
    Town.checked(starting_spots(wagons)) else panic("a wagon starts off its street, or on another")
  Scene { title, tip, par, map, wagons, opening }
}

// The camera is loaded with one frame to spare.
pub fn Scene.frames(self) -> Int { @par + 1 }

pub fn Scene.marked_places(self) -> List<Int> { @wagons.map(wagon => wagon.mark) }

pub fn Scene.wheels(self) -> List<Wheel> { @wagons.map(wagon => wagon.wheel) }

// Whether every wagon is on its mark.
pub spec fn Scene.is_parked(self, town: Town) -> Bool {
  every i in 0..@wagons.size { town.spots[i].place == @wagons[i].mark }
}

// Whether each wagon sets out from this town to roll a square for each step of its apparent turn.
pub spec fn Scene.is_filmed(self, town: Town, gap: Gap, roll: Roll) -> Bool {
  roll.start() == town and roll.goals.size == @wagons.size and every i in 0..@wagons.size {
    roll.goals[i] - town.spots[i].place == @wagons[i].wheel.apparent_turn(gap)
  }
}

// What the wagons do when the next frame comes after this gap.
pub fn Scene.roll(self, town: Town, gap: Gap) -> Roll {
  require town.spots.size == @wagons.size
  claim @is_filmed(town, gap, result)
  claim terminates

  // A tie leaves a wagon where it is, whatever the others do.
  claim every i in 0..@wagons.size {
    if @wagons[i].wheel.is_tie(gap) { result.end().spots[i] == town.spots[i] }
  }

  roll_on(@wheels(), town, gap)
}

// The wheels are all that a roll needs of a scene.
pub fn roll_on(wheels: [Wheel], town: Town, gap: Gap) -> Roll {
  Roll(town, List.filled_by(wheels.size, i => town.spots[i].place + wheels[i].apparent_turn(gap)))
}
