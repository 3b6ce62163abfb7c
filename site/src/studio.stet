// The scene that's being shot. The address is the only record of the scene and its film, so a
// reload loses nothing, and a link shows a friend the same film.
import router
import ./rules/film { Film }
import ./rules/slate { Slate, film_code, read_film }
import ./rules/wheel { Gap }

pub live slate = Slate.parse(router.query("scene") else "") else :numbered(1)
live scene = @slate.scene()
pub live film = read_film(@scene, router.query("film") else "")

pub var gap: Gap = 1

pub fn choose_gap(chosen: Gap) { @gap = chosen }

fn keep(changed: Film) {
  router.replace("?scene={@slate.code()}&film={film_code(changed)}")
}

pub fn shoot() {
  var longer = copy @film
  if longer.shoot(@gap) { keep(longer) }
}

pub fn cut_to(kept: Size) {
  var shorter = copy @film
  shorter.cut_to(kept)
  keep(shorter)
}

pub fn undo() { cut_to(max(@film.frames.size - 1, 0)) }

pub fn open(chosen: Slate) { router.push("?scene={chosen.code()}") }
