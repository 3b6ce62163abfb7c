// The buildings and plants.
import browser
import ./backlot { Placed, Shop }
import ./lens { Pen, Point, Stance }
import ./shapes { Paint, block, ink, lettering, line, oval, patch, polygon, shadow, timber }

// The buildings are drab, so that only the wagons and their marks stand out.
table paint_for(shop: Shop) -> Paint {
  :saloon  => Paint { hue: 14, saturation: 34, lightness: 46 }
  :bank    => Paint { hue: 38, saturation: 22, lightness: 62 }
  :hotel   => Paint { hue: 175, saturation: 12, lightness: 50 }
  :sheriff => Paint { hue: 24, saturation: 30, lightness: 44 }
  :livery  => Paint { hue: 20, saturation: 38, lightness: 52 }
  :goods   => Paint { hue: 60, saturation: 16, lightness: 52 }
  :barber  => Paint { hue: 32, saturation: 40, lightness: 70 }
}

pub fn draw_prop(pen: Pen, placed: Placed) {
  match placed.prop {
    :building(shop) => draw_building(pen, shop, placed.stance, 0.95 + 0.2 * placed.variety)
    :cactus => draw_cactus(pen, placed.stance.at(0.0, 0.0), 0.55 + 0.35 * placed.variety)
    :rock => draw_rock(pen, placed.stance.at(0.0, 0.0), 0.12 + 0.12 * placed.variety)
    :tuft => draw_tuft(pen, placed.stance.at(0.0, 0.0), 0.1 + 0.08 * placed.variety)
    :barrel => draw_barrel(pen, placed.stance.at(0.0, 0.0))
  }
}

fn draw_building(pen: Pen, shop: Shop, stance: Stance, height: F64) {
  paint = paint_for(shop)
  polygon(pen, shadow, patch(stance.moved(0.05, 0.05), 0.9, 0.46))
  block(
    pen,
    Paint { ..paint, lightness: paint.lightness - 8 },
    stance,
    0.76,
    0.36,
    0.0,
    height - 0.34,
  )
  block(pen, timber, stance.moved(0.0, 0.48), 0.84, 0.12, 0.0, 0.05)
  block(pen, paint, stance.moved(0.0, 0.34), 0.82, 0.04, 0.05, height)
  pen.save()
  stance.face_wall(pen, stance.at(0.0, 0.38))
  draw_front(pen, shop, height)
  pen.restore()
}

// The pen is flat on the wall, with its origin at the foot of the door.
fn draw_front(pen: Pen, shop: Shop, height: F64) {
  pen.fill_style = "rgb(40 20 10 / 0.12)"
  for plank in 1..9 {
    pen.fill_rect(-0.82, -height * F64(plank) / 9.0, 1.64, 0.012)
  }

  pen.fill_style = "#ecd9b0"
  pen.fill_rect(-0.66, 0.07 - height, 1.32, 0.26)
  for left in [-0.65, 0.31] { pen.fill_rect(left, -0.5, 0.34, 0.3) }
  lettering(pen, ink, shop.name.upper_ascii(), Point { x: 0.0, y: 0.21 - height }, 0.23)

  pen.fill_style = "#4a3226"
  pen.fill_rect(-0.14, -0.5, 0.28, 0.45)
  for left in [-0.62, -0.47, 0.34, 0.49] { pen.fill_rect(left, -0.47, 0.13, 0.24) }
}

// Each offset is across and up from the foot, in multiples of `size`.
fn above(foot: Point, size: F64, offsets: [(F64, F64)]) -> List<Point> {
  offsets.map(((across, up)) => Point { x: foot.x + across * size, y: foot.y - up * size })
}

fn draw_cactus(pen: Pen, foot: Point, height: F64) {
  oval(pen, shadow, Point { x: foot.x + 0.12, y: foot.y + 0.04 }, 0.3 * height, 0.1 * height)
  for (color, width) in [("#66733f", 0.2), ("#7f8d4f", 0.1)] {
    line(pen, color, width * height, above(foot, height, [(0.0, 0.05), (0.0, 1.0)]))
    line(pen, color, width * height * 0.75, above(foot, height, [
      (0.0, 0.35), (-0.26, 0.4), (-0.27, 0.68),
    ]))
    line(pen, color, width * height * 0.75, above(foot, height, [
      (0.0, 0.52), (0.25, 0.56), (0.26, 0.8),
    ]))
  }
}

fn draw_rock(pen: Pen, foot: Point, size: F64) {
  oval(pen, shadow, foot, 1.4 * size, 0.45 * size)
  polygon(pen, "#a9764a", above(foot, size, [
    (-1.1, 0.0), (-0.6, 0.8), (0.4, 1.0), (1.1, 0.0), (0.2, -0.3),
  ]))
  polygon(pen, "#c4915e", above(foot, size, [(-1.1, 0.0), (-0.6, 0.8), (0.4, 1.0), (0.0, 0.1)]))
}

fn draw_tuft(pen: Pen, foot: Point, size: F64) {
  for lean in [-0.7, 0.0, 0.7] {
    line(pen, "#b08a48", 0.025, above(foot, size, [
      (lean * 0.3, 0.0),
      (lean, 1.2 - lean.abs() * 0.5),
    ]))
  }
}

fn draw_barrel(pen: Pen, foot: Point) {
  oval(pen, shadow, Point { x: foot.x + 0.05, y: foot.y + 0.03 }, 0.19, 0.09)
  for ring in 0..6 {
    color = timber.color(light: if ring % 3 == 1 { -14.0 } else { 4.0 })
    oval(pen, color, Point { x: foot.x, y: foot.y - 0.045 * F64(ring) }, 0.13, 0.07)
  }

  oval(pen, timber.color(light: 16.0), Point { x: foot.x, y: foot.y - 0.24 }, 0.115, 0.06)
}
