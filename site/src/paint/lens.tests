import ../rules/maps { TownMap }

test "a tap anywhere on a square is for that square, and one beside the street is for none" {
  streets = TownMap.all[each(0..5)].streets
  camera = Lens.fitting(streets)
  for street in streets {
    for place in street.first..=street.last {
      for (ahead, side) in [(0.0, 0.0), (0.45, 0.45), (-0.45, -0.45), (0.0, 1.0)] {
        point = stance_on(street, F64(place)).at(ahead, side)
        seen = Point {
          x: 400.0 + (point.x - camera.center.x) * camera.zoom,
          y: 250.0 + (point.y - camera.center.y) * camera.zoom,
        }

        expect place_tapped(street, camera.ground_at(seen))
          == if side < 0.5 { some(place) } else { none }
      }
    }
  }
}
