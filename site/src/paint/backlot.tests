import ../rules/scenes { scenes }
import ./lens { Point, picture_height, picture_width }

test "every scene has buildings, and nothing stands in a street" {
  for scene in scenes {
    props = props_for(scene)
    expect props.any(placed => placed.prop is :building(_))
    for square in paved_squares(scene.map.streets) {
      expect props.all(placed => {
        max((placed.stance.x - F64(square.x)).abs(), (placed.stance.y - F64(square.y)).abs()) > 0.8
      })
    }
  }
}

// The corners of the tallest building's false front, of its back wall and of its porch.
fn corners(stance: Stance) -> List<Point> {
  [-1.0, 1.0].flat_map(end => {
    [
      stance.at(0.82 * end, 0.3, up: 1.15),
      stance.at(0.76 * end, -0.36, up: 0.81),
      stance.at(0.84 * end, 0.6),
    ]
  })
}

// Between them, the written scenes have all five maps.
test "the picture shows every building whole" {
  for scene in scenes {
    camera = Lens.fitting(scene.map.streets)
    for placed in props_for(scene).filter(it => it.prop is :building(_)) {
      for corner in corners(placed.stance) {
        expect (corner.x - camera.center.x).abs() * camera.zoom < picture_width / 2.0
        expect (corner.y - camera.center.y).abs() * camera.zoom < picture_height / 2.0
      }
    }
  }
}
