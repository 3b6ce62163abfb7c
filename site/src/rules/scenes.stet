// The scenes of the picture, in order. Each of the early ones teaches one rule.
import ./scene { Scene, Wagon }
import ./town { Street }
import ./wheel { Speed, Spokes, Wheel }

fn east(line: Int, first: Int, last: Int) -> Street { Street { heading: :east, line, first, last } }

fn north(line: Int, first: Int, last: Int) -> Street {
  Street { heading: :north, line, first, last }
}

// The maps have a street for each wagon, and one that's listed twice is shared.
pub const crossroads: List<Street> = [east(5, 0, 10), north(5, 0, 10)]
pub const high_street: List<Street> = [east(5, 0, 11), north(3, 1, 9), north(8, 1, 9)]
pub const two_trails: List<Street> = [east(3, 0, 10), east(7, 0, 10), north(5, 0, 10)]
pub const town_square: List<Street> = [east(3, 0, 9), east(6, 0, 9), north(3, 0, 9), north(6, 0, 9)]
pub const narrows: List<Street> = [east(5, 0, 11), east(5, 0, 11), north(6, 0, 10)]
const busy_street: List<Street> = [east(5, 0, 11), east(5, 0, 11), north(3, 1, 9), north(8, 1, 9)]

// Each part is a wagon's spokes, speed, start and mark.
fn cast(streets: [Street], parts: [(Spokes, Speed, Int, Int)]) -> List<Wagon> {
  List.filled_by(parts.size, i => {
    (spokes, speed, start, mark) = parts[i]
    Wagon { wheel: Wheel { spokes, speed }, street: streets[i], start, mark }
  })
}

pub const scenes: List<Scene> = [
  Scene(
    "A Stranger Rolls In",
    "Ada rolls as far as her wheels seem to turn on film. Try some gaps, watch her ghost, and shoot frames to park her on A.",
    2,
    cast(crossroads, [(6, 1, 1, 8)]),
    empty_streets: crossroads,
  ),
  Scene(
    "The Wrong Way",
    "One camera films everyone. Find the gap at which Ada seems to roll forward and Bess seems to roll back.",
    1,
    cast(crossroads, [(6, 3, 3, 7), (4, 3, 8, 2)]),
  ),
  Scene(
    "Of Two Minds",
    "When the spokes land exactly halfway, it's a tie and the wagon stays still. Use one to move Bess alone.",
    2,
    cast(crossroads, [(6, 3, 3, 7), (4, 2, 6, 2)]),
  ),
  Scene(
    "End of the Road",
    "A wagon stops at the fence, however far its wheels seem to turn. That can be just what you need.",
    2,
    cast(crossroads, [(6, 1, 8, 3), (4, 1, 0, 6)]),
  ),
  Scene(
    "Ladies First",
    "Wagons stop before they collide. The same two gaps can work in one order and jam the crossing in the other.",
    2,
    cast(crossroads, [(6, 3, 8, 3), (5, 1, 3, 8)]),
  ),
  Scene(
    "Three's Company",
    "Clem is in town. Look for gaps whose rolls add up to what each wagon needs.",
    2,
    cast(high_street, [(10, 7, 7, 9), (4, 6, 2, 8), (6, 7, 7, 4)]),
  ),
  Scene(
    "Not Wide Enough for Two",
    "Ada and Bess share a street, and neither can pass. One wagon makes a fine brake for another.",
    2,
    cast(narrows, [(4, 2, 7, 10), (5, 5, 1, 9), (6, 6, 10, 4)]),
  ),
  Scene(
    "The Standoff",
    "Two wagons that reach a square at the same moment both stay out of it. Arrange such a meeting.",
    3,
    cast(crossroads, [(4, 4, 3, 7), (6, 4, 7, 4)]),
  ),
  Scene(
    "Twice-Told Trails",
    "Nothing says that you can't shoot the same gap twice.",
    3,
    cast(two_trails, [(6, 4, 7, 1), (10, 7, 3, 7), (4, 2, 6, 8)]),
  ),
  Scene(
    "Square Dance",
    "Dot makes four. It only takes two frames, but mind who goes first.",
    2,
    cast(town_square, [(12, 3, 0, 2), (6, 3, 5, 7), (5, 5, 4, 1), (10, 7, 7, 4)]),
  ),
  Scene(
    "Market Day",
    "The sums won't come out by themselves. Somebody has to get in somebody's way.",
    3,
    cast(busy_street, [(10, 7, 2, 4), (6, 7, 7, 5), (5, 5, 2, 8), (12, 3, 9, 4)]),
  ),
  Scene(
    "High Noon",
    "Four wagons, four crossings, and the last of the film. Make it count.",
    4,
    cast(town_square, [(10, 1, 5, 7), (6, 7, 8, 2), (5, 1, 0, 5), (12, 4, 5, 8)]),
  ),
]
