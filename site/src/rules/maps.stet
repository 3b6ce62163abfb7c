// The maps that every scene is set on, whether it's written, improvised or homemade.
import ./town { Street }

fn east(line: Int, first: Int, last: Int) -> Street { Street { heading: :east, line, first, last } }

fn north(line: Int, first: Int, last: Int) -> Street {
  Street { heading: :north, line, first, last }
}

// Links give a map, and a street of it, by its position here, and a seed picks a map the same way.
pub table TownMap | title: Str    | streets: [Street] {
  crossroads      | "Crossroads"  | [east(5, 0, 10), north(5, 0, 10)]
  high_street     | "High Street" | [east(5, 0, 11), north(3, 1, 9), north(8, 1, 9)]
  two_trails      | "Two Trails"  | [east(3, 0, 10), east(7, 0, 10), north(5, 0, 10)]
  narrows         | "The Narrows" | [east(5, 0, 11), north(6, 0, 10)]
  town_square     | "Town Square" | [east(3, 0, 9), east(6, 0, 9), north(3, 0, 9), north(6, 0, 9)]
}
