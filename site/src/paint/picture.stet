// Paints a whole scene at one moment.
import browser
import ../rules/scene { Scene, role_of }
import ../rules/town { Town }
import ./lens { Lens, Pen, Stance, stance_on }
import ./streets
import ./wagon { draw_wagon }

// A wagon's place, which is between squares while it rolls, and how far its wheels have turned.
pub data Pose { place: F64, turn: F64 }

const steps_per_square = 17.0

pub fn still_poses(town: Town) -> List<Pose> {
  town.places().map(place => Pose { place: F64(place), turn: F64(place) * steps_per_square })
}

// The things that stand up from the ground, and so can hide each other.
type Figure = fence | wagon(Int)

pub fn draw_scene(pen: Pen, scene: Scene, poses: [Pose]) {
  streets.draw_desert(pen)
  pen.save()
  Lens.fitting(scene.streets).aim(pen)
  streets.draw_streets(pen, scene.streets)
  for i, wagon in scene.wagons {
    streets.draw_mark(pen, role_of(i), stance_on(wagon.street, F64(wagon.mark)))
  }

  for (stance, figure) in figures(scene, poses).sorted_by(it => it.0.nearness()) {
    match figure {
      :fence => streets.draw_fence(pen, stance)
      :wagon(i) => {
        draw_wagon(pen, role_of(i), stance, scene.wagons[i].wheel.spokes, poses[i].turn)
        if poses[i].place == F64(scene.wagons[i].mark) { streets.draw_star(pen, stance) }
      }
    }
  }

  pen.restore()
}

fn figures(scene: Scene, poses: [Pose]) -> List<(Stance, Figure)> {
  var found = List<(Stance, Figure)>()
  for street in scene.streets {
    found.push((stance_on(street, F64(street.first) - 0.58), :fence))
    found.push((stance_on(street, F64(street.last) + 0.58), :fence))
  }

  for i, wagon in scene.wagons {
    found.push((stance_on(wagon.street, poses[i].place), :wagon(i)))
  }

  found
}
