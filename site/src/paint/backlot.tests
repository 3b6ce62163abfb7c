import ../rules/scenes { scenes }

test "every scene has buildings, and nothing stands in a street" {
  for scene in scenes {
    props = props_for(scene)
    expect props.any(placed => placed.prop is :building(_))
    for square in paved_squares(scene.streets) {
      expect props.all(placed => {
        max((placed.stance.x - F64(square.x)).abs(), (placed.stance.y - F64(square.y)).abs()) > 0.8
      })
    }
  }
}
