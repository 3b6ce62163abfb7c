// The hint that the player has asked for.
import ./address
import ./rules/film { Film }
import ./rules/solver { Hint }
import ./studio

// The last hint, which is only shown while the film is the one that it was given for.
var latest: (Film, Hint)? = none

pub live current: Hint? = if @latest is some((asked_of, answer)) and asked_of == address.film {
  answer
} else {
  none
}

pub fn ask() {
  answer = solver.hint(address.film) else return
  @latest = (address.film, answer)
  if answer is :try_gap(suggested) { studio.choose_gap(suggested) }
}
