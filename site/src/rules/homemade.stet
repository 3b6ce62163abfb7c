// A design that has been judged playable. Its par is always worked out, and never read from a link
// or from storage.
import ./design { Design }
import ./scene { Par, Scene }
import ./verdict { has_par, judge }

pub type Homemade { pub readonly design: Design, pub readonly par: Par }
  claim has_par(@design.layout, @par)

// Returns none if the design isn't playable.
pub fn Homemade.checked(take design: Design) -> Homemade? {
  claim if result is some(made) {
    made.design == design
  } else {
    every par: Par { not has_par(design.layout, par) }
  }

  :playable(par, _) = judge(design.layout) else return none
  Homemade { design, par }
}

pub fn Homemade.scene(self) -> Scene {
  Scene(
    @design.title,
    "Somebody made this scene by hand. It can be finished in {@par.with_noun("frame", "frames")}.",
    @par,
    @design.layout.wagons,
    empty_streets: @design.layout.map.streets,
  )
}
