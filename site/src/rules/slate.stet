// Which scene is being shot, and how that and the film so far are written in the page's address.
import ./design { Design, Title }
import ./film { Film }
import ./homemade { Homemade }
import ./improvise { Seed, improvise, seed_count }
import ./scene { Scene }
import ./scenes { scenes }
import ./wheel { Gap }

pub type SceneNumber = Int where 1 <= it <= scenes.size

pub type Slate = numbered(SceneNumber) | improvised(Seed) | homemade(Homemade)

pub fn Slate.parse(text: Str) -> Slate? {
  if text.strip_prefix("i") is some(seed) { return :improvised(try Seed.of(try seed.to_int())) }
  if Design.parse(text) is some(named) { return :homemade(try Homemade.checked(named)) }
  :numbered(try SceneNumber.of(try text.to_int()))
}

pub fn Slate.code(self) -> Text {
  match self {
    :numbered(number) => "{number}"
    :improvised(seed) => "i{seed}"
    :homemade(made) => made.design.code()
  }
}

pub proof fn a_code_names_its_scene(slate: Slate) {
  claim Slate.parse(slate.code()) == slate

  // The design reads back, and it can only have one par.
  if slate is :homemade(made) { design.a_code_names_its_design(made.design) }
}

pub fn Slate.label(self) -> Text {
  match self {
    :numbered(number) => "Scene {number}"
    :improvised(seed) => "Improvisation {seed}"
    :homemade(_) => "Homemade"
  }
}

pub fn Slate.scene(self) -> Scene {
  match self {
    :numbered(number) => scenes[number - 1]
    :improvised(seed) => improvise(seed)
    :homemade(made) => made.scene()
  }
}

pub fn Slate.next(self, first_unfinished: SceneNumber) -> Slate {
  match self {
    :numbered(number) if number < scenes.size => :numbered(number + 1)
    :numbered(_) => :improvised(1)
    :improvised(seed) => :improvised(seed % seed_count + 1)
    :homemade(_) => :numbered(first_unfinished)
  }
}

// Where an address leads: a scene, and the code of the film to show in it.
pub data Destination { slate: Slate, code: Text, is_astray: Bool = false }

// `scene` and `code` are the address's own, and are empty if it leaves them out.
pub fn follow_link(scene: Str, code: Str, fallback: SceneNumber) -> Destination {
  // Gaps are only ever played in the scene that their link names.
  claim result.code.is_empty() or Slate.parse(scene) == result.slate
  claim if Slate.parse(scene) is some(named) {
    result.slate == named and result.code == code and not result.is_astray
  } else {
    result.slate == :numbered(fallback) and result.is_astray == (scene.size + code.size > 0)
  }

  if Slate.parse(scene) is some(slate) { return Destination { slate, code } }
  is_bare = scene.is_empty() and code.is_empty()
  Destination { slate: :numbered(fallback), code: "", is_astray: not is_bare }
}

// A film is written with a digit for each frame's gap.
pub fn film_code(film: Film) -> Text {
  claim result.size == film.frames.size and spells(result, film)

  var code = ""
  for frame in film.frames { code.push('0' + u8(frame.gap)) }
  code
}

// Whether a code starts with the digits of a film's gaps.
spec fn spells(code: [u8], film: Film) -> Bool {
  film.frames.size <= code.size
    and every i, frame in film.frames { Int(code[i]) == Int('0') + frame.gap }
}

// Anyone can write an address, so this keeps only the frames up to the first that can't be shot.
pub fn read_film(scene: Scene, code: Str) -> Film {
  claim result.scene == scene and spells(code, result)
  claim if code.bytes.get(result.frames.size) is some('1'..='9') { not result.can_shoot() }

  var film = Film(scene)
  for at, byte in code.bytes {
    invariant film.scene == scene and film.frames.size == at and spells(code, film)

    gap = Gap.of(Int(byte) - Int('0')) else break
    if not film.shoot(gap) { break }
  }

  film
}

// Whoever reads a film's code gets the same gaps, and the wagons end each frame in the same places.
pub proof fn a_code_gives_the_same_film(shot: Film) {
  claim if film_code(shot) returns code and read_film(shot.scene, code) returns seen {
    seen.frames.size == shot.frames.size and every i, frame in shot.frames {
      seen.frames[i].gap == frame.gap and seen.frames[i].roll.end() == frame.roll.end()
    }
  }

  if film_code(shot) returns code and read_film(shot.scene, code) returns seen {
    prove every i in 0..seen.frames.size {
      seen.frames[i].roll.end() == shot.frames[i].roll.end()
    } by {
      film.gaps_settle_a_film(seen, shot, i)
    }
  }
}

// A renamed scene's film so far stays as it was, and one that finished it still does.
pub proof fn a_title_changes_no_film(made: Homemade, title: Title, code: Str) {
  claim if made.scene() returns old_scene
      and made.retitled(title).scene() returns new_scene
      and read_film(old_scene, code) returns was
      and read_film(new_scene, code) returns now {
    now.frames.size == was.frames.size
      and now.town() == was.town()
      and now.is_finished() == was.is_finished()
  }

  if made.scene() returns old_scene
      and made.retitled(title).scene() returns new_scene
      and read_film(old_scene, code) returns was
      and read_film(new_scene, code) returns now {
    prove old_scene.opening == new_scene.opening
    spec shared = min(was.frames.size, now.frames.size)
    if shared > 0 { film.gaps_settle_a_film(was, now, shared - 1) }
  }
}
