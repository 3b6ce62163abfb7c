// A covered wagon, with its wheels and its driver.
import browser
import math { pi, tau }
import ../rules/scene { Role }
import ../rules/wheel { Spokes, rim_steps }
import ./lens { Pen, Point, Stance }
import ./shapes {
  block, cream, ink, lettering, line, oval, paint_of, patch, polygon, shadow, stroke, timber,
}

const wheel_radius = 0.22
pub const half_width = 0.21
const bed_top = 0.44
const bonnet_back = -0.44
const bonnet_front = 0.2
const bonnet_strips = 10

// A point on a circle round the origin, this many steps clockwise from the top.
pub fn on_rim(steps: F64, radius: F64) -> Point {
  angle = tau * steps / F64(rim_steps)
  Point { x: radius * angle.sin(), y: -radius * angle.cos() }
}

pub fn draw_spokes(pen: Pen, color: Str, width: F64, spokes: Spokes, turn: F64, radius: F64) {
  for spoke in 0..spokes {
    tip = on_rim(turn + F64(spoke * rim_steps / spokes), radius)
    line(pen, color, width, [Point { x: 0.0, y: 0.0 }, tip])
  }
}

pub fn draw_rim(pen: Pen, color: Str, width: F64, radius: F64) {
  pen.begin_path()
  pen.arc(0, 0, radius, 0, tau)
  stroke(pen, color, width)
}

// `turn` is how many steps the wheels have turned.
pub fn draw_wagon(pen: Pen, role: Role, stance: Stance, spokes: Spokes, turn: F64) {
  polygon(pen, shadow, patch(stance.moved(0.03, 0.04), 0.46, 0.3))
  draw_wheels(pen, stance, -half_width, spokes, turn)
  block(pen, shapes.Paint { ..timber, lightness: 30 }, stance, 0.42, half_width, 0.24, bed_top)
  if stance.heading == :north { draw_driver(pen, stance) }
  draw_bonnet(pen, role, stance)
  if stance.heading == :east { draw_driver(pen, stance) }
  draw_wheels(pen, stance, half_width + 0.05, spokes, turn)
}

fn draw_wheels(pen: Pen, stance: Stance, side: F64, spokes: Spokes, turn: F64) {
  for ahead in [-0.25, 0.25] {
    pen.save()
    stance.face_wall(pen, stance.at(ahead, side, up: wheel_radius))
    draw_spokes(pen, ink, 0.045, spokes, turn, wheel_radius - 0.02)
    draw_rim(pen, ink, 0.06, wheel_radius - 0.02)
    draw_spokes(pen, "#ffe2a0", 0.022, spokes, turn, wheel_radius - 0.02)
    draw_rim(pen, "#e9b866", 0.024, wheel_radius - 0.025)
    oval(pen, ink, Point { x: 0.0, y: 0.0 }, 0.035, 0.035)
    pen.restore()
  }
}

// The arch of the bonnet, from its far edge over the top to its near edge.
pub fn hoop(stance: Stance, ahead: F64, size: F64 = 1.0) -> List<Point> {
  List.filled_by(bonnet_strips + 1, i => {
    angle = pi * F64(i) / F64(bonnet_strips)
    side = -(half_width + 0.02) * size * angle.cos()
    stance.at(ahead, side, up: bed_top + 0.42 * size * angle.sin().abs().pow(0.7))
  })
}

fn draw_bonnet(pen: Pen, role: Role, stance: Stance) {
  paint = paint_of(role)
  (back, front) = (hoop(stance, bonnet_back), hoop(stance, bonnet_front))
  for i in 0..bonnet_strips {
    color = paint.color(light: 12.0 - 3.0 * F64((i - 4).abs()))
    polygon(pen, color, [back[i], front[i], front[i + 1], back[i + 1]])

    // A stroke of the same color hides the seam between strips.
    stroke(pen, color, 0.015)
  }

  near = if stance.heading == :east { bonnet_front } else { bonnet_back }
  polygon(pen, cream, hoop(stance, near))
  polygon(pen, ink, hoop(stance, near, size: 0.72))

  pen.save()
  stance.face_wall(pen, stance.at((bonnet_back + bonnet_front) / 2.0, 0.17, up: 0.66))
  lettering(pen, cream, role.initial, Point { x: 0.0, y: 0.0 }, 0.32)
  pen.restore()
}

fn draw_driver(pen: Pen, stance: Stance) {
  seat = stance.moved(0.33, 0.0)
  line(pen, "#f3e6c8", 0.17, [seat.at(0.0, 0.0, up: 0.5), seat.at(0.0, 0.0, up: 0.58)])
  oval(pen, "#d9976a", seat.at(0.01, 0.0, up: 0.7), 0.07, 0.075)
  oval(pen, ink, seat.at(0.0, 0.0, up: 0.76), 0.15, 0.05)
  line(pen, ink, 0.12, [seat.at(0.0, 0.0, up: 0.79), seat.at(0.0, 0.0, up: 0.82)])
}
