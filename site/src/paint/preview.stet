// What the next frame would do: an arrow to where each wagon would really stop, and a sign if
// that's short of its goal.
import browser
import ../rules/scene { role_of }
import ../rules/traffic { Roll }
import ./lens { Pen, Point, stance_on }
import ./shapes { cream, ink, line, oval, paint_of, polygon }

pub fn draw_arrow(pen: Pen, roll: Roll, wagon: Int) {
  distance = F64(roll.distance(wagon))
  if distance == 0.0 { return }
  spot = roll.end().spots[wagon]
  end = stance_on(spot.street, F64(spot.place))
  paint = paint_of(role_of(wagon))

  // Each wagon's arrow has a lane of its own, since two may share a street.
  lane = end.moved(0.0, if wagon % 2 == 0 { 0.14 } else { -0.14 })
  way = distance.sign()
  line(pen, paint.color(), 0.09, [lane.at(-distance, 0.0), lane.at(-0.7 * way, 0.0)])
  polygon(pen, paint.color(), [
    lane.at(-0.42 * way, 0.0),
    lane.at(-0.76 * way, 0.17),
    lane.at(-0.76 * way, -0.17),
  ])
}

// A cross on the edge of the square that a wagon was kept out of.
pub fn draw_stop_sign(pen: Pen, roll: Roll, wagon: Int) {
  if roll.stopped_by(wagon) is none { return }
  spot = roll.end().spots[wagon]
  way = F64(roll.goals[wagon] - spot.place).sign()
  center = stance_on(spot.street, F64(spot.place)).at(0.56 * way, 0.0, up: 0.2)
  oval(pen, ink, center, 0.21, 0.21)
  oval(pen, paint_of(role_of(wagon)).color(), center, 0.17, 0.17)
  for lean in [-0.07, 0.07] {
    line(pen, cream, 0.05, [
      Point { x: center.x - lean, y: center.y - 0.07 },
      Point { x: center.x + lean, y: center.y + 0.07 },
    ])
  }
}
