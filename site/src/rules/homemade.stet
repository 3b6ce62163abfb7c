// A design that has been judged playable. Its par is always worked out, and never read from a link
// or from storage.
import ./design { Design, Title }
import ./endings { can_reach, follows_gap, has_same_streets }
import ./film { Film }
import ./scene { Par, Scene }
import ./verdict { has_par, judge }
import ./wheel { Wheel }

pub type Homemade { pub readonly design: Design, pub readonly par: Par }
  claim has_par(@design.layout, @par)

// Returns none if the design isn't playable.
pub fn Homemade.checked(take design: Design) -> Homemade? {
  claim if result is some(made) {
    made.design == design
  } else {
    every par: Par { not has_par(design.layout, par) }
  }

  :playable(par, _) = judge(design.layout) else return none
  Homemade { design, par }
}

pub fn Homemade.retitled(self, take title: Title) -> Homemade {
  claim result.design.title == title
  claim result.design.layout == @design.layout and result.par == @par

  Homemade { design: Design { ..@design, title }, par: @par }
}

pub fn Homemade.scene(self) -> Scene {
  claim result.par == @par
    and result.wagons == @design.layout.wagons
    and result.title == @design.title

  Scene(
    @design.title,
    "Somebody made this scene by hand. It can be finished in {@par.with_noun("frame", "frames")}.",
    @par,
    @design.layout.map,
    @design.layout.wagons,
  )
}

// No player can beat a homemade scene's par.
pub proof fn no_film_beats_par(made: Homemade, film: Film) {
  require film.scene.wagons == made.design.layout.wagons and film.is_finished()
  claim film.frames.size >= made.par

  spec layout = made.design.layout
  a_film_reaches_its_towns(film, layout.wheels(), film.frames.size)
  prove film.scene.opening.spots == layout.starts()
}

proof fn a_film_reaches_its_towns(film: Film, wheels: [Wheel], frames: Int) {
  require 0 <= frames <= film.frames.size and wheels.size == film.scene.wagons.size
  require every i, wagon in film.scene.wagons { wheels[i] == wagon.wheel }

  spec town = if frames == 0 { film.scene.opening } else { film.frames[frames - 1].roll.end() }
  claim can_reach(wheels, film.scene.opening.spots, town.spots, frames)
  claim has_same_streets(film.scene.opening, town)

  if frames > 0 {
    a_film_reaches_its_towns(film, wheels, frames - 1)
    spec last = film.frames[frames - 1]
    prove follows_gap(wheels, last.gap, last.roll)
    prove every beat in 0..last.roll.beats.size {
      has_same_streets(last.roll.start(), last.roll.beats[beat])
    }
  }
}
