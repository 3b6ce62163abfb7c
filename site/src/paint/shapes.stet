// The strokes that every drawing is made of.
import browser
import math { tau }
import ../rules/scene { Role }
import ./lens { Pen, Point, Stance }

pub const ink = "#33211a"
pub const cream = "#fff6e0"
pub const shadow = "rgb(84 46 20 / 0.22)"

pub data Paint { hue: Int, saturation: Int, lightness: Int }

pub const timber = Paint { hue: 26, saturation: 45, lightness: 38 }

// `light` makes it lighter, or darker if it's negative.
pub fn Paint.color(self, light: F64 = 0.0, alpha: F64 = 1.0) -> Text {
  "hsl({@hue} {@saturation}% {F64(@lightness) + light}% / {alpha})"
}

// style.css has lighter tints of the same hues.
pub table paint_of(role: Role) -> Paint {
  :ada  => Paint { hue: 6, saturation: 72, lightness: 52 }
  :bess => Paint { hue: 208, saturation: 68, lightness: 48 }
  :clem => Paint { hue: 140, saturation: 48, lightness: 38 }
  :dot  => Paint { hue: 285, saturation: 45, lightness: 52 }
}

pub fn trace_path(pen: Pen, points: [Point]) {
  pen.begin_path()
  for point in points { pen.line_to(point.x, point.y) }
}

pub fn polygon(pen: Pen, color: Str, points: [Point]) {
  trace_path(pen, points)
  pen.fill_style = color
  pen.fill()
}

pub fn stroke(pen: Pen, color: Str, width: F64) {
  pen.stroke_style = color
  pen.line_width = width
  pen.stroke()
}

pub fn line(pen: Pen, color: Str, width: F64, points: [Point]) {
  trace_path(pen, points)
  stroke(pen, color, width)
}

pub fn oval(pen: Pen, color: Str, center: Point, half_width: F64, half_height: F64) {
  pen.begin_path()
  pen.ellipse(center.x, center.y, half_width, half_height, 0, 0, tau)
  pen.fill_style = color
  pen.fill()
}

// The corners of a level rectangle that's centered on the stance.
pub fn patch(stance: Stance, half_length: F64, half_width: F64, up: F64 = 0.0) -> List<Point> {
  [
    stance.at(-half_length, -half_width, up),
    stance.at(half_length, -half_width, up),
    stance.at(half_length, half_width, up),
    stance.at(-half_length, half_width, up),
  ]
}

// The three faces of a box that the viewer can see.
pub fn block(
  pen: Pen,
  paint: Paint,
  stance: Stance,
  half_length: F64,
  half_width: F64,
  low: F64,
  high: F64,
) {
  end = half_length * stance.near_end()
  side_light = 4.0 * stance.near_end()
  wall = [(end, half_width, low), (end, half_width, high)]
  side = wall[..] + [(-end, half_width, high), (-end, half_width, low)]
  back = wall[..] + [(end, -half_width, high), (end, -half_width, low)]
  polygon(pen, paint.color(light: side_light - 4.0), side.map(it => stance.at(it.0, it.1, it.2)))
  polygon(pen, paint.color(light: -side_light - 4.0), back.map(it => stance.at(it.0, it.1, it.2)))
  polygon(pen, paint.color(light: 8.0), patch(stance, half_length, half_width, up: high))
}

const lettering_font = "bold 40px Georgia, 'Liberation Serif', serif"

// The largest lettering, up to `size`, in which this text is no wider than `width`.
pub fn size_to_fit(pen: Pen, text: Str, size: F64, width: F64) -> F64 {
  pen.font = lettering_font
  min(size, 40.0 * width / pen.measure_text(text).width)
}

// Browsers mangle very small fonts, so this shrinks a large one.
pub fn lettering(pen: Pen, color: Str, text: Str, center: Point, size: F64) {
  pen.save()
  pen.translate(center.x, center.y)
  pen.scale(size / 40.0, size / 40.0)
  pen.font = lettering_font
  pen.text_align = :center
  pen.text_baseline = :middle
  pen.fill_style = color
  pen.fill_text(text, 0, 0)
  pen.restore()
}
