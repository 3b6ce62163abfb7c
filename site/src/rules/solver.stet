// Finds the ways to finish a scene, by trying every gap.
import ./film { Film }
import ./scene { Scene }
import ./town { Town }
import ./wheel { Gap, all_gaps }

pub data Route { gaps: List<Gap>, town: Town }

// A shortest route to every arrangement that's at most this many frames away, shortest first.
pub fn routes(scene: Scene, from: Town, frames: Int) -> List<Route> {
  var found: List<Route> = [Route { gaps: [], town: from }]
  var seen = Set.of([from.places()])
  var next = 0
  while next < found.size and found[next].gaps.size < frames {
    route = copy found[next]
    for gap in all_gaps() {
      town = scene.roll(route.town, gap).end()
      if seen.has(town.places()) { continue }
      seen.add(town.places())
      found.push(Route { gaps: route.gaps + [gap], town })
    }

    next += 1
  }

  found
}

// The fewest gaps that finish the scene from here, or none if the film would run out first.
pub fn solve(film: Film) -> List<Gap>? {
  goal = film.scene.marked_places()
  found = routes(film.scene, film.town(), film.frames_left())
  found.first_where(route => route.town.places() == goal)?.gaps
}

// The next gap to try, or else the most frames that can be kept.
pub type Hint = try_gap(Gap) | cut_to(Size)

// Returns none if the scene is finished, or never could be.
pub fn hint(film: Film) -> Hint? {
  if solve(film) is some(gaps) { return :try_gap(try gaps.first()) }

  var shorter = copy film
  for kept in reverse 0..film.frames.size {
    shorter.cut_to(kept)
    if solve(shorter) is not none { return :cut_to(kept) }
  }

  none
}
