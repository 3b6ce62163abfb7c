// The ground, the streets with their fences, and the wagons' marks.
import browser
import ../rules/scene { Role }
import ../rules/town { Street }
import ./lens { Pen, Point, Stance, picture_height, picture_width, stance_on }
import ./shapes { cream, ink, lettering, line, paint_of, patch, polygon, stroke, timber }

pub fn draw_desert(pen: Pen) {
  pen.fill_style = "#dfac69"
  pen.fill_rect(0, 0, picture_width, picture_height)
}

// The squares are checkered, so that they can be counted.
pub fn draw_streets(pen: Pen, streets: [Street]) {
  for street in streets {
    middle = stance_on(street, F64(street.first + street.last) / 2.0)
    polygon(pen, "#b57d46", patch(middle, F64(street.last - street.first) / 2.0 + 0.56, 0.56))
  }

  for street in streets {
    for place in street.first..=street.last {
      color = if (place + street.line) % 2 == 0 { "#f8e7bf" } else { "#edd6a4" }
      polygon(pen, color, patch(stance_on(street, F64(place)), 0.5, 0.5))
    }
  }
}

pub fn draw_fence(pen: Pen, stance: Stance) {
  for up in [0.14, 0.3] {
    line(pen, timber.color(light: 6.0), 0.06, [stance.at(0.0, -0.5, up), stance.at(0.0, 0.5, up)])
  }

  for side in [-0.48, 0.0, 0.48] {
    line(pen, timber.color(light: -10.0), 0.08, [
      stance.at(0.0, side),
      stance.at(0.0, side, up: 0.38),
    ])
  }
}

pub fn draw_mark(pen: Pen, role: Role, stance: Stance) {
  paint = paint_of(role)
  polygon(pen, paint.color(light: 30.0), patch(stance, 0.44, 0.44))
  pen.close_path()
  stroke(pen, paint.color(), 0.05)
  lettering(pen, paint.color(light: -8.0), role.initial, stance.at(0.0, 0.0, up: -0.03), 0.5)
}

// A flag wears a star while its wagon is on the mark.
pub fn draw_flag(pen: Pen, role: Role, stance: Stance, is_reached: Bool) {
  top = stance.at(0.0, 0.0, up: 0.62)
  tip = Point { x: top.x - 0.4, y: top.y + 0.14 }
  polygon(pen, paint_of(role).color(), [top, tip, Point { x: top.x, y: top.y + 0.3 }])
  line(pen, ink, 0.04, [stance.at(0.0, 0.0), top])
  if is_reached {
    star = Point { x: top.x, y: top.y - 0.16 }
    lettering(pen, ink, "★", star, 0.62)
    lettering(pen, "#ffd23f", "★", star, 0.44)
  }
}
