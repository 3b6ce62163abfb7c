import ../rules/film { Film }
import ../rules/scenes { scenes }
import ../rules/slate { read_film }
import ../rules/wheel { all_gaps }
import ./poses { still_poses }

fn figures_of(film: Film, next: Roll?) -> List<(Stance, Figure)> {
  figures(film.scene.map.streets, film.scene.wagons, still_poses(film.scene, film.town()), next)
}

// Each wagon's number and where it's drawn.
fn wagons_drawn(film: Film) -> List<(Int, Stance)> {
  figures_of(film, none).filter_map(((stance, figure)) => {
    if figure is :wagon(i) { some((i, stance)) } else { none }
  })
}

fn ghosts_drawn(film: Film, next: Roll) -> List<(Int, Stance)> {
  figures_of(film, next).filter_map(((stance, figure)) => {
    if figure is :ghost(i, _) { some((i, stance)) } else { none }
  })
}

test "in each scene's first two frames, the ghosts are where a shot leaves the wagons that move" {
  for scene in scenes {
    for code in ["", "1", "2", "3", "4", "5", "6", "7", "8", "9"] {
      before = read_film(scene, code)
      for gap in all_gaps() {
        var after = copy before
        if not after.shoot(gap) { continue }
        moved = wagons_drawn(after).filter(wagon => not wagons_drawn(before).has(wagon))
        expect ghosts_drawn(before, before.preview(gap)) == moved
      }
    }
  }
}

test "a fence stands just past each end of each street" {
  drawn = figures_of(Film(scenes[1]), none).filter(it => it.1 == :fence)
  expect drawn.map(((at, _)) => "{at.heading.name} {at.x.to_fixed(1)} {at.y.to_fixed(1)}")
    == ["east -0.6 5.0", "east 10.6 5.0", "north 5.0 -0.6", "north 5.0 10.6"]
}

// The wagons whose marks have a badge.
fn badges(film: Film, next: Roll?) -> List<Int> {
  standing = figures_of(film, next)
  List.filled_by(film.scene.wagons.size, i => i).filter(i => {
    wagon = film.scene.wagons[i]
    badge_place(i, stance_on(wagon.street, F64(wagon.mark)), standing) is not none
  })
}

test "a mark has a badge just when a ghost or another wagon is on it, or straight in front of it" {
  for scene in scenes {
    for code in ["", "1", "2", "3", "4", "5", "6", "7", "8", "9"] {
      film = read_film(scene, code)
      for gap in all_gaps() {
        roll = film.preview(gap)
        found = badges(film, roll)
        for i, wagon in scene.wagons {
          mark = wagon.street.square(wagon.mark)
          others = roll.start().spots.filter(spot => spot != roll.start().spots[i])
          ghosts = roll.end().spots.filter(spot => not roll.start().spots.has(spot))
          expect found.has(i) == (others + ghosts).map(spot => spot.square()).any(square => {
            square == mark or (square.x, square.y) == (mark.x + 1, mark.y - 1)
          })
        }
      }
    }
  }
}
