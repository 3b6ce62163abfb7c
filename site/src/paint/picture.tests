import ../rules/film { Film }
import ../rules/scenes { scenes }
import ../rules/slate { read_film }
import ../rules/wheel { all_gaps }
import ./poses { still_poses }

// Each wagon's number and where it's drawn.
fn wagons_drawn(film: Film) -> List<(Int, Stance)> {
  figures(film.scene, still_poses(film.town()), none).filter_map(((stance, figure)) => {
    if figure is :wagon(i) { some((i, stance)) } else { none }
  })
}

fn ghosts_drawn(film: Film, next: Roll) -> List<(Int, Stance)> {
  figures(film.scene, still_poses(film.town()), next).filter_map(((stance, figure)) => {
    if figure is :ghost(i, _) { some((i, stance)) } else { none }
  })
}

test "in each scene's first two frames, the ghosts are where a shot leaves the wagons that move" {
  for scene in scenes {
    for code in ["", "1", "2", "3", "4", "5", "6", "7", "8", "9"] {
      before = read_film(scene, code)
      for gap in all_gaps() {
        var after = copy before
        if not after.shoot(gap) { continue }
        moved = wagons_drawn(after).filter(wagon => not wagons_drawn(before).has(wagon))
        expect ghosts_drawn(before, before.preview(gap)) == moved
      }
    }
  }
}
