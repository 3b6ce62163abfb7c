// Paints a clip as an old projector would show it.
import browser
import math { tau }
import random
import ../paint/lens { Lens, Pen, Point, picture_height, picture_width, stance_on, start_picture }
import ../paint/picture { draw_scene }
import ../paint/poses { Pose, rolling_poses, still_poses }
import ../paint/shapes { cream, lettering, line, oval, size_to_fit, stroke }
import ../rules/film { Frame }
import ../rules/scene { Scene }
import ../rules/town { Town }
import ./script { Card, Clip }

pub const picture_milliseconds = 1000.0 / 15.0

const middle = Point { x: picture_width / 2.0, y: picture_height / 2.0 }
const black = "#0d0a08"

// `time` is how far into the clip it is. `picture` counts the movie's pictures, and isn't worked
// out from the time, since rounding would repeat some and skip others. A steady picture has no
// shake, flicker or dust.
pub fn draw_clip(pen: Pen, clip: Clip, time: F64, picture: Size, is_steady: Bool) {
  progress = time / clip.milliseconds()
  var rng = random.new(picture)
  start_picture(pen)
  fill(pen, black)
  pen.save()
  if not is_steady {
    pen.translate(1.2 * rng.float() - 0.6, 2.0 * rng.float() - 1.0)
  }

  match clip {
    :countdown => draw_countdown(pen, progress)
    :card(card) => draw_card(pen, card)
    :opening(scene) => draw_through_iris(pen, scene, scene.opening, progress * 1.4)
    :action(scene, frame) => draw_action(pen, scene, frame, progress, picture)
    :closing(scene, town) => draw_through_iris(pen, scene, town, (1.0 - progress) * 2.2)
  }

  pen.restore()
  if not is_steady { draw_wear(pen, edit rng) }
}

fn fill(pen: Pen, color: Str) {
  pen.fill_style = color
  pen.fill_rect(0, 0, picture_width, picture_height)
}

fn draw_countdown(pen: Pen, progress: F64) {
  fill(pen, "#6f675c")
  pen.begin_path()
  pen.move_to(middle.x, middle.y)
  pen.arc(middle.x, middle.y, 500, -tau / 4.0, tau * ((progress * 3.0).floor_mod(1.0) - 0.25))
  pen.fill_style = "#7f776a"
  pen.fill()
  line(pen, black, 2.0, [Point { ..middle, x: 0.0 }, Point { ..middle, x: picture_width }])
  line(pen, black, 2.0, [Point { ..middle, y: 0.0 }, Point { ..middle, y: picture_height }])
  for radius in [150, 175] {
    pen.begin_path()
    pen.arc(middle.x, middle.y, radius, 0, tau)
    stroke(pen, cream, 5.0)
  }

  count = 3 - (progress * 3.0).floor().to_int_clamped(0, 2)
  lettering(pen, black, "{count}", Point { ..middle, y: middle.y + 10.0 }, 230.0)
}

fn draw_card(pen: Pen, card: Card) {
  fill(pen, "#1a1512")
  pen.stroke_style = cream
  for (inset, width) in [(42.0, 3.0), (52.0, 1.0)] {
    pen.line_width = width
    pen.stroke_rect(inset, inset, picture_width - 2.0 * inset, picture_height - 2.0 * inset)
  }

  size = size_to_fit(pen, card.heading, 50.0, width: 660.0)
  lettering(pen, cream, card.heading, Point { ..middle, y: 205.0 }, size)
  line(pen, cream, 1.0, [Point { x: 290.0, y: 262.0 }, Point { x: 510.0, y: 262.0 }])
  oval(pen, cream, Point { ..middle, y: 262.0 }, 5.0, 5.0)
  pen.font = "italic 27px Georgia, 'Liberation Serif', serif"
  pen.text_align = :center
  pen.fill_text(card.line, middle.x, 318)
}

// The iris is shut at 0, and out of sight from 1 on.
fn draw_through_iris(pen: Pen, scene: Scene, town: Town, opening: F64) {
  pen.begin_path()
  pen.arc(middle.x, middle.y, max(opening, 0.0) * middle.x.hypot(middle.y), 0, tau)
  pen.clip()
  draw_scene(pen, scene, still_poses(scene, town))
}

// From one picture to the next, each wheel really turns as far as it did between the player's
// frames. So if it seems to spin backward here, that's the real illusion.
fn action_poses(scene: Scene, frame: Frame, progress: F64, picture: Size) -> List<Pose> {
  rolling = rolling_poses(scene, frame.roll, ((progress - 0.1) / 0.8).clamp(0.0, 1.0))
  List.filled_by(rolling.size, i => {
    Pose { ..rolling[i], turn: F64(scene.wagons[i].wheel.turn_in_picture(frame.gap, picture)) }
  })
}

fn draw_action(pen: Pen, scene: Scene, frame: Frame, progress: F64, picture: Size) {
  poses = action_poses(scene, frame, progress, picture)
  spots = frame.roll.start().spots + frame.roll.end().spots
  close = Lens.framing(spots.map(spot => stance_on(spot.street, F64(spot.place))))
  draw_scene(pen, scene, poses, camera: Lens { ..close, zoom: min(close.zoom, 110.0) })
}

// Flicker, scratches and dust.
fn draw_wear(pen: Pen, edit rng: random.Rng) {
  fill(pen, "rgb(0 0 0 / {(0.06 * rng.float()).to_fixed(3)})")
  for _ in 0..rng.below(3) {
    x = picture_width * rng.float()
    line(pen, "rgb(255 246 224 / 0.22)", 0.8, [
      Point { x, y: 0.0 },
      Point { x: x + 4.0, y: picture_height },
    ])
  }

  for speck in 0..30 {
    center = Point { x: picture_width * rng.float(), y: picture_height * rng.float() }
    color = if speck % 2 == 0 { "rgb(20 10 0 / 0.4)" } else { "rgb(255 246 224 / 0.3)" }
    oval(pen, color, center, 0.4 + 1.6 * rng.float().powi(4), 0.4 + 2.0 * rng.float().powi(4))
  }
}
