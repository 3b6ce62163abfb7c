// The ground, the streets with their fences, and the wagons' marks.
import browser
import ../rules/scene { Role }
import ../rules/town { Street }
import ./lens { Pen, Point, Stance, picture_height, picture_width, stance_on }
import ./shapes { ink, lettering, line, oval, paint_of, patch, polygon, stroke, timber, trace_path }
import ./wagon { on_rim }

pub fn draw_desert(pen: Pen) {
  pen.fill_style = "#dfac69"
  pen.fill_rect(0, 0, picture_width, picture_height)
}

// The squares are checkered, so that they can be counted.
pub fn draw_streets(pen: Pen, streets: [Street]) {
  for street in streets { polygon(pen, "#b57d46", verge(street)) }

  for street in streets {
    for place in street.first..=street.last {
      color = if (place + street.line) % 2 == 0 { "#f8e7bf" } else { "#edd6a4" }
      polygon(pen, color, patch(stance_on(street, F64(place)), 0.5, 0.5))
    }
  }
}

// A line round a street, in a wagon's paint.
pub fn draw_outline(pen: Pen, role: Role, street: Street) {
  trace_path(pen, verge(street))
  pen.close_path()
  stroke(pen, paint_of(role).color(), 0.1)
}

fn verge(street: Street) -> List<Point> {
  middle = stance_on(street, F64(street.first + street.last) / 2.0)
  patch(middle, F64(street.last - street.first) / 2.0 + 0.56, 0.56)
}

pub fn draw_fence(pen: Pen, stance: Stance) {
  for up in [0.14, 0.3] {
    line(pen, timber.color(light: 6.0), 0.06, [stance.at(0.0, -0.5, up), stance.at(0.0, 0.5, up)])
  }

  for side in [-0.48, 0.0, 0.48] {
    line(pen, timber.color(light: -10.0), 0.08, [
      stance.at(0.0, side),
      stance.at(0.0, side, up: 0.38),
    ])
  }
}

pub fn draw_mark(pen: Pen, role: Role, stance: Stance, has_letter: Bool) {
  paint = paint_of(role)
  polygon(pen, paint.color(light: 30.0), patch(stance, 0.44, 0.44))
  pen.close_path()
  stroke(pen, paint.color(), 0.05)
  if has_letter {
    lettering(pen, paint.color(light: -8.0), role.initial, stance.at(0.0, 0.0, up: -0.03), 0.5)
  }
}

// A mark's letter goes here when something would hide it on the ground.
pub fn draw_badge(pen: Pen, role: Role, center: Point) {
  paint = paint_of(role)
  oval(pen, paint.color(light: 40.0), center, 0.26, 0.26)
  stroke(pen, paint.color(), 0.05)
  lettering(
    pen,
    paint.color(light: -16.0),
    role.initial,
    Point { ..center, y: center.y + 0.02 },
    0.42,
  )
}

// A wagon wears a star while it's on its mark.
pub fn draw_star(pen: Pen, stance: Stance) {
  center = stance.at(-0.12, 0.0, up: 1.06)
  trace_path(pen, List.filled_by(11, i => {
    tip = on_rim(6.0 * F64(i), if i % 2 == 0 { 0.22 } else { 0.1 })
    Point { x: center.x + tip.x, y: center.y + tip.y }
  }))

  stroke(pen, ink, 0.06)
  pen.fill_style = "#ffd23f"
  pen.fill()
}
