// The town is seen from above its southeast corner, so that every street shows the wagons' wheels,
// and forward is always to the right.
import browser
import ../rules/town { Heading, Street }

pub type Pen = CanvasRenderingContext2D

// A picture has this size, however many pixels its canvas has.
pub const picture_width = 800.0
pub const picture_height = 500.0

// How far down the picture a square's worth of ground goes, and how far up a square's worth of
// wall.
const slope = 0.56
const rise = 1.2

pub data Point { x: F64, y: F64 }

// Something's place on the map and the way that it faces, from which its parts are measured.
pub data Stance { x: F64, y: F64, heading: Heading = :east }

pub fn stance_on(street: Street, place: F64) -> Stance {
  match street.heading {
    :east => Stance { x: place, y: F64(street.line), heading: :east }
    :north => Stance { x: F64(street.line), y: place, heading: :north }
  }
}

// `side` is toward the viewer.
pub fn Stance.moved(self, ahead: F64, side: F64) -> Stance {
  match @heading {
    :east => Stance { ..self, x: @x + ahead, y: @y - side }
    :north => Stance { ..self, x: @x + side, y: @y + ahead }
  }
}

pub fn Stance.at(self, ahead: F64, side: F64, up: F64 = 0.0) -> Point {
  spot = @moved(ahead, side)
  Point { x: spot.x + spot.y, y: spot.nearness() * slope - up * rise }
}

// Things are painted in order of this, so that the nearer ones cover the farther.
pub fn Stance.nearness(self) -> F64 { @x - @y }

// 1 if the viewer sees the front end, and -1 if the back.
pub fn Stance.near_end(self) -> F64 {
  if @heading == :east { 1.0 } else { -1.0 }
}

// Until the pen is restored, it paints flat on an upright wall that runs ahead from this point.
pub fn Stance.face_wall(self, pen: Pen, origin: Point) {
  pen.transform(1, slope * @near_end(), 0, rise, origin.x, origin.y)
}

// The middle of the view, and the size at which a square is shown.
pub data Lens { center: Point, zoom: F64 }

// The closest view that has all of the streets, with room for a building at the end of each.
pub fn Lens.fitting(streets: [Street]) -> Lens {
  ends =
    streets.flat_map(street => [street.first, street.last].map(end => stance_on(street, F64(end))))
  Lens.framing(ends, beside: 1.9, above: 2.2)
}

// The closest view that has this much room round each of these. A wagon needs the usual amount.
pub fn Lens.framing(stances: [Stance], beside: F64 = 1.3, above: F64 = 1.5) -> Lens {
  ends = stances.map(stance => stance.at(0.0, 0.0))
  left = (ends.map(end => end.x).min() else 0.0) - beside
  right = (ends.map(end => end.x).max() else 0.0) + beside
  top = (ends.map(end => end.y).min() else 0.0) - above
  bottom = (ends.map(end => end.y).max() else 0.0) + 0.8
  Lens {
    center: Point { x: (left + right) / 2.0, y: (top + bottom) / 2.0 },
    zoom: min(picture_width / (right - left), picture_height / (bottom - top)),
  }
}

// Whether anything of a prop's size that stands at this point could be in the picture.
pub fn Lens.shows(self, foot: Point) -> Bool {
  (foot.x - @center.x).abs() < picture_width / 2.0 / @zoom + 1.5
    and (foot.y - @center.y).abs() < picture_height / 2.0 / @zoom + 1.5
}

// The ground that's seen at this point of the picture.
pub fn Lens.ground_at(self, seen: Point) -> Stance {
  across = (seen.x - picture_width / 2.0) / @zoom + @center.x
  nearness = ((seen.y - picture_height / 2.0) / @zoom + @center.y) / slope
  Stance { x: (across + nearness) / 2.0, y: (across - nearness) / 2.0 }
}

// A square reaches half way to the next, but a finger on a phone can land a little off the street.
const tap_reach = 0.9

// The place on a street that a tap on this ground is meant for, or none if it's too far off.
pub fn place_tapped(street: Street, ground: Stance) -> Int? {
  along = if street.heading == :east { ground.x } else { ground.y }
  place = along.round().to_int_clamped(street.first, street.last)
  middle = stance_on(street, F64(place))
  if max((ground.x - middle.x).abs(), (ground.y - middle.y).abs()) > tap_reach { return none }
  place
}

pub fn Lens.aim(self, pen: Pen) {
  pen.translate(picture_width / 2.0, picture_height / 2.0)
  pen.scale(@zoom, @zoom)
  pen.translate(-@center.x, -@center.y)
}

// Makes the pen measure a canvas as this many units wide.
pub fn start_picture(pen: Pen, width: F64 = picture_width) {
  pen.reset()
  scale = F64(pen.canvas.width) / width
  pen.scale(scale, scale)
  pen.line_cap = :round
  pen.line_join = :round
}
