// Two close-ups of a wheel, side by side: how it really turns, and how it looks on film.
import browser
import ../rules/scene { Role }
import ../rules/wheel { Gap, Wheel }
import ./lens { Pen, Point, start_picture }
import ./shapes { Paint, line, oval, paint_of, polygon }
import ./wagon { draw_rim, draw_spokes, on_rim }

const radius = 37.0
const hub = Point { x: 0.0, y: 0.0 }
const wood = "#e9c484"

// `frame` counts the frames of a film that's shot at this gap.
pub fn draw_close_ups(pen: Pen, role: Role, wheel: Wheel, gap: Gap, frame: Size) {
  color = Paint { ..paint_of(role), lightness: 66 }.color()
  start_picture(pen, width: 200.0)
  pen.translate(50, 50)
  draw_true_turn(pen, color, wheel, gap)
  pen.translate(100, 0)

  // Nothing is faked here. The wheel is drawn where it truly is in each frame, and the eye does the
  // rest.
  draw_wheel(pen, wheel, F64(wheel.turn_in_picture(gap, frame)))
  way = F64(wheel.apparent_turn(gap)).sign()
  if way != 0.0 { draw_arc_arrow(pen, color, -6.0 * way, 6.0 * way) }
}

fn draw_wheel(pen: Pen, wheel: Wheel, turn: F64) {
  draw_spokes(pen, wood, 2.6, wheel.spokes, turn, radius)
  draw_rim(pen, "#a97b43", 4.0, radius)
  oval(pen, "#a97b43", hub, 5.0, 5.0)
}

// The faint spokes are the last frame's. The painted one was at the top, and has followed the
// arrow. The wedge is the short way from where it was to the nearest spoke now.
fn draw_true_turn(pen: Pen, color: Str, wheel: Wheel, gap: Gap) {
  turn = F64(wheel.true_turn(gap))
  seen = F64(wheel.apparent_turn(gap))
  polygon(
    pen,
    "rgb(255 246 224 / 0.5)",
    List.filled_by(9, i => on_rim(seen * F64(i) / 8.0, radius)) + [hub],
  )
  draw_spokes(pen, "rgb(255 246 224 / 0.2)", 2.0, wheel.spokes, 0.0, radius)
  draw_wheel(pen, wheel, turn)
  line(pen, color, 4.5, [hub, on_rim(turn, radius)])
  draw_arc_arrow(pen, color, 0.0, turn)
}

// The arrow spirals outward a little, so that more than a whole turn can be seen.
fn draw_arc_arrow(pen: Pen, color: Str, from: F64, to: F64) {
  outer = radius + 6.0 + (to - from).abs() / 20.0
  line(pen, color, 1.8, List.filled_by(41, i => {
    part = F64(i) / 40.0
    on_rim(from + (to - from) * part, radius + 6.0 + (outer - radius - 6.0) * part)
  }))

  way = (to - from).sign()
  base = to - 1.2 * way
  polygon(pen, color, [
    on_rim(to + 0.5 * way, outer),
    on_rim(base, outer + 4.0),
    on_rim(base, outer - 4.0),
  ])
}
