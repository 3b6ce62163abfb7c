// A pale sketch of a wagon, for where it's going to be.
import browser
import ../rules/scene { Role }
import ../rules/wheel { Spokes }
import ./lens { Pen, Point, Stance }
import ./shapes { Paint, lettering, line, oval, paint_of, polygon, stroke }
import ./wagon { draw_spokes, half_width, hoop }

const back_end = -0.36
const front_end = 0.3
const floor_height = 0.26

// On a square that another wagon has yet to leave, the ghost is small, so that both can be seen.
pub fn draw_ghost(pen: Pen, role: Role, stance: Stance, spokes: Spokes, is_crowded: Bool) {
  pen.save()
  if is_crowded {
    foot = stance.at(0.0, 0.0)
    pen.translate(foot.x, foot.y + 0.3)
    pen.scale(0.6, 0.6)
    pen.translate(-foot.x, -foot.y)
  }

  outline = paint_of(role).color(light: -6.0)
  pale = Paint { ..paint_of(role), lightness: 90 }.color()
  draw_body(pen, stance, outline, pale)
  draw_wheels(pen, stance, spokes, outline, pale)
  stance.face_wall(pen, stance.at(-0.03, half_width, up: 0.52))
  lettering(pen, outline, role.initial, Point { x: 0.0, y: 0.0 }, 0.28)
  pen.restore()
}

// The outline of a wagon that's been cut across at this point.
fn section(stance: Stance, ahead: F64) -> List<Point> {
  hoop(stance, ahead, size: 0.9)
    + [half_width, -half_width].map(side => stance.at(ahead, side, up: floor_height))
}

fn draw_body(pen: Pen, stance: Stance, outline: Str, pale: Str) {
  (back, front) = (section(stance, back_end), section(stance, front_end))
  panels =
    List.filled_by(back.size - 1, i => [back[i], front[i], front[i + 1], back[i + 1], back[i]])

  // The panels are filled over their own thick edges, which leaves only the outline of the whole.
  for panel in panels { line(pen, outline, 0.08, panel) }
  for panel in panels {
    polygon(pen, pale, panel)
    stroke(pen, pale, 0.015)
  }

  polygon(pen, pale, if stance.heading == :east { front } else { back })
  pen.close_path()
  stroke(pen, outline, 0.035)
}

fn draw_wheels(pen: Pen, stance: Stance, spokes: Spokes, outline: Str, pale: Str) {
  for ahead in [-0.23, 0.2] {
    pen.save()
    stance.face_wall(pen, stance.at(ahead, half_width + 0.03, up: 0.18))
    oval(pen, pale, Point { x: 0.0, y: 0.0 }, 0.16, 0.16)
    stroke(pen, outline, 0.035)
    draw_spokes(pen, outline, 0.02, spokes, 0.0, 0.16)
    pen.restore()
  }
}
