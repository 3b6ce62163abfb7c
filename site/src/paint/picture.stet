// Paints a whole scene at one moment.
import browser
import ../rules/layout { Layout }
import ../rules/scene { Scene, Wagon, role_of }
import ../rules/town { Street }
import ../rules/traffic { Roll }
import ./backlot { props_for, props_round }
import ./ghost { draw_ghost }
import ./lens { Lens, Pen, Point, Stance, stance_on }
import ./poses { Pose, pose_at }
import ./preview { draw_arrow, draw_stop_sign }
import ./props { draw_prop }
import ./streets
import ./wagon { draw_wagon }

// The things that stand up from the ground, and so can hide each other.
type Figure = fence | wagon(Int) | ghost(Int, is_crowded: Bool)

// `next` is a roll to preview. A small picture is clearer without its props.
pub fn draw_scene(
  pen: Pen,
  scene: Scene,
  poses: [Pose],
  next: Roll? = none,
  camera: Lens? = none,
  has_props: Bool = true,
) {
  pen.save()
  draw_ground(pen, scene.map.streets, camera else Lens.fitting(scene.map.streets))

  // Props are kept clear of the streets, so they can all be painted before the wagons.
  if has_props {
    for placed in props_for(scene) { draw_prop(pen, placed) }
  }

  draw_cast(pen, scene.map.streets, scene.wagons, poses, next)
  pen.restore()
}

// The workshop's town, with one wagon's street outlined. Its props stay put as the wagons change.
pub fn draw_layout(pen: Pen, layout: Layout, chosen: Int) {
  roads = layout.map.streets
  pen.save()
  draw_ground(pen, roads, Lens.fitting(roads))
  streets.draw_outline(pen, role_of(chosen), layout.wagons[chosen].street)
  for placed in props_round(roads, Int(layout.map)) { draw_prop(pen, placed) }
  poses = layout.wagons.map(wagon => pose_at(wagon.wheel, F64(wagon.start)))
  draw_cast(pen, roads, layout.wagons, poses, none)
  pen.restore()
}

// This leaves the pen aimed by the camera.
fn draw_ground(pen: Pen, roads: [Street], camera: Lens) {
  streets.draw_desert(pen)
  camera.aim(pen)
  streets.draw_streets(pen, roads)
}

fn draw_cast(pen: Pen, roads: [Street], wagons: [Wagon], poses: [Pose], next: Roll?) {
  standing = figures(roads, wagons, poses, next)
  badges = List.filled_by(wagons.size, i => {
    badge_place(i, stance_on(wagons[i].street, F64(wagons[i].mark)), standing)
  })

  draw_markings(pen, wagons, badges, next)
  for (stance, figure) in standing.sorted_by(it => it.0.nearness()) {
    match figure {
      :fence => streets.draw_fence(pen, stance)
      :ghost(i, is_crowded) => {
        draw_ghost(pen, role_of(i), stance, wagons[i].wheel.spokes, is_crowded)
      }
      :wagon(i) => {
        draw_wagon(pen, role_of(i), stance, wagons[i].wheel.spokes, poses[i].turn)
        if poses[i].place == F64(wagons[i].mark) { streets.draw_star(pen, stance) }
      }
    }
  }

  if next is some(roll) {
    for i in 0..wagons.size { draw_stop_sign(pen, roll, i) }
  }

  for i, badge in badges {
    if badge is some(center) { streets.draw_badge(pen, role_of(i), center) }
  }
}

fn draw_markings(pen: Pen, wagons: [Wagon], badges: [Point?], next: Roll?) {
  for i, wagon in wagons {
    mark = stance_on(wagon.street, F64(wagon.mark))
    streets.draw_mark(pen, role_of(i), mark, badges[i] is none)
  }

  if next is some(roll) {
    for i in 0..wagons.size { draw_arrow(pen, roll, i) }
  }
}

fn figures(roads: [Street], wagons: [Wagon], poses: [Pose], next: Roll?) -> List<(Stance, Figure)> {
  var found = List<(Stance, Figure)>()
  for street in roads {
    found.push((stance_on(street, F64(street.first) - 0.58), :fence))
    found.push((stance_on(street, F64(street.last) + 0.58), :fence))
  }

  for i, wagon in wagons {
    found.push((stance_on(wagon.street, poses[i].place), :wagon(i)))
  }

  roll = next else return found
  for i, spot in roll.end().spots {
    if roll.distance(i) == 0 { continue }
    is_crowded = roll.start().spots.any(other => other.square() == spot.square())
    found.push((stance_on(spot.street, F64(spot.place)), :ghost(i, is_crowded)))
  }

  found
}

// Where the badge goes for a wagon's mark, or none if no ghost or other wagon is over its letter.
fn badge_place(wagon: Int, mark: Stance, standing: [(Stance, Figure)]) -> Point? {
  letter = mark.at(0.0, 0.0)

  // A wagon hides its own square, and is tall enough to hide the one straight behind it.
  covering = standing
    .filter(((_, figure)) => figure != :fence and figure != :wagon(wagon))
    .map(((stance, _)) => stance.at(0.0, 0.0))
    .filter(foot => (foot.x - letter.x).abs() < 0.95 and -0.6 < foot.y - letter.y < 1.6)
  farthest = try covering.map(foot => foot.y).min()

  // It keeps clear of the wheels of one that's on the square, and of the star of one in front.
  if farthest < letter.y + 0.6 { return Point { ..letter, y: letter.y + 0.48 } }
  Point { ..letter, x: letter.x + 0.38 }
}
