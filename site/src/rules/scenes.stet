// The scenes of the picture, in order. Each of the early ones teaches one rule.
import ./maps { TownMap }
import ./scene { Par, Scene, Wagon }
import ./wheel { Speed, Spokes, Wheel }

// A wagon's street, by its position on the map, and then its spokes, speed, start and mark.
type Part = (Int, Spokes, Speed, Int, Int)

fn written(title: Str, tip: Str, par: Par, map: TownMap, parts: [Part]) -> Scene {
  wagons = parts.map(((street, spokes, speed, start, mark)) => {
    Wagon { wheel: Wheel { spokes, speed }, street: map.streets[street], start, mark }
  })

  Scene(title, tip, par, map, wagons)
}

pub const scenes: List<Scene> = [
  written(
    "A Stranger Rolls In",
    "Ada rolls as far as her wheels seem to turn on film. Try some gaps, watch her ghost, and shoot frames to park her on A.",
    2,
    :crossroads,
    [(0, 6, 1, 1, 8)],
  ),
  written(
    "The Wrong Way",
    "One camera films everyone. Find the gap at which Ada seems to roll forward and Bess seems to roll back.",
    1,
    :crossroads,
    [(0, 6, 3, 3, 7), (1, 4, 3, 8, 2)],
  ),
  written(
    "Of Two Minds",
    "When the spokes land exactly halfway, it's a tie and the wagon stays still. Use one to move Bess alone.",
    2,
    :crossroads,
    [(0, 6, 3, 3, 7), (1, 4, 2, 6, 2)],
  ),
  written(
    "End of the Road",
    "A wagon stops at the fence, however far its wheels seem to turn. That can be just what you need.",
    2,
    :crossroads,
    [(0, 6, 1, 8, 3), (1, 4, 1, 0, 6)],
  ),
  written(
    "Ladies First",
    "Wagons stop before they collide. The same two gaps can work in one order and jam the crossing in the other.",
    2,
    :crossroads,
    [(0, 6, 3, 8, 3), (1, 5, 1, 3, 8)],
  ),
  written(
    "Three's Company",
    "Clem is in town. Look for gaps whose rolls add up to what each wagon needs.",
    2,
    :high_street,
    [(0, 10, 7, 7, 9), (1, 4, 6, 2, 8), (2, 6, 7, 7, 4)],
  ),
  written(
    "Not Wide Enough for Two",
    "Ada and Bess share a street, and neither can pass. One wagon makes a fine brake for another.",
    2,
    :narrows,
    [(0, 4, 2, 7, 10), (0, 5, 5, 1, 9), (1, 6, 6, 10, 4)],
  ),
  written(
    "The Standoff",
    "Two wagons that reach a square at the same moment both stay out of it. Arrange such a meeting.",
    3,
    :crossroads,
    [(0, 4, 4, 3, 7), (1, 6, 4, 7, 4)],
  ),
  written(
    "Twice-Told Trails",
    "Nothing says that you can't shoot the same gap twice.",
    3,
    :two_trails,
    [(0, 6, 4, 7, 1), (1, 10, 7, 3, 7), (2, 4, 2, 6, 8)],
  ),
  written(
    "Square Dance",
    "Dot makes four. It only takes two frames, but mind who goes first.",
    2,
    :town_square,
    [(0, 12, 3, 0, 2), (1, 6, 3, 5, 7), (2, 5, 5, 4, 1), (3, 10, 7, 7, 4)],
  ),
  written(
    "Market Day",
    "The sums won't come out by themselves. Somebody has to get in somebody's way.",
    3,
    :high_street,
    [(0, 10, 7, 2, 4), (0, 6, 7, 7, 5), (1, 5, 5, 2, 8), (2, 12, 3, 9, 4)],
  ),
  written(
    "High Noon",
    "Four wagons, four crossings, and the last of the film. Make it count.",
    4,
    :town_square,
    [(0, 10, 1, 5, 7), (1, 6, 7, 8, 2), (2, 5, 1, 0, 5), (3, 12, 4, 5, 8)],
  ),
]
