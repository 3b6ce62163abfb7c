import ./scenes { scenes }
import ./slate { read_film }
import ./wheel { all_gaps }

// Works out the sentence from where the wagons end up, without asking the roll what stopped them.
fn outcome_by_eye(scene: Scene, roll: Roll, wagon: Int) -> Text {
  spots = roll.end().spots
  (spot, goal) = (spots[wagon], roll.goals[wagon])
  moved = spot.place - roll.start().spots[wagon].place
  rolls = if moved > 0 { "Rolls {moved} forward" } else { "Rolls {-moved} back" }
  ending = if spot.place == scene.wagons[wagon].mark { ". On the mark!" } else { "." }
  if spot.place == goal {
    return if moved == 0 { "Stays still{ending}" } else { "{rolls}{ending}" }
  }

  names = ["Ada", "Bess", "Clem", "Dot"]
  ahead = List.filled_by(spots.size, i => spots[i].place + (roll.goals[i] - spots[i].place).sign())
  square = spot.street.square(ahead[wagon])
  up_to = if moved == 0 { "Blocked by" } else { "{rolls}, up to" }
  if not spot.street.has(ahead[wagon]) { return "{up_to} the fence{ending}" }
  if spots.find_where(other => other.square() == square) is some(other) {
    return "{up_to} {names[other]}{ending}"
  }

  for other, rival in spots {
    if other == wagon or rival.street.square(ahead[other]) != square { continue }
    held = if moved == 0 { "Held in" } else { "{rolls}, to" }
    return "{held} a standoff with {names[other]}{ending}"
  }

  panic("nothing stopped {names[wagon]}")
}

test "the preview gives the true reason for every stop in each scene's first two frames" {
  var said = Set<Text>()
  for scene in scenes {
    for code in ["", "1", "2", "3", "4", "5", "6", "7", "8", "9"] {
      film = read_film(scene, code)
      for gap in all_gaps() {
        roll = film.preview(gap)
        for wagon in 0..scene.wagons.size {
          expect outcome(scene, roll, wagon) == outcome_by_eye(scene, roll, wagon)
          said.add(outcome(scene, roll, wagon))
        }
      }
    }
  }

  for reason in ["up to Clem", "Blocked by Dot", "standoff with Clem", "standoff with Dot"] {
    expect said.any(sentence => sentence.contains(reason))
  }
}
