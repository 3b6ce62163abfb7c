// Which scene is being shot, and how that and the film so far are written in the page's address.
import ./film { Film }
import ./improvise { Seed, improvise, seed_count }
import ./scene { Scene }
import ./scenes { scenes }
import ./wheel { Gap }

pub type SceneNumber = Int where 1 <= it <= scenes.size

pub type Slate = numbered(SceneNumber) | improvised(Seed)

pub fn Slate.parse(text: Str) -> Slate? {
  if text.strip_prefix("i") is some(seed) { return :improvised(try Seed.of(try seed.to_int())) }
  :numbered(try SceneNumber.of(try text.to_int()))
}

pub fn Slate.code(self) -> Text {
  match self {
    :numbered(number) => "{number}"
    :improvised(seed) => "i{seed}"
  }
}

pub fn Slate.label(self) -> Text {
  match self {
    :numbered(number) => "Scene {number}"
    :improvised(seed) => "Improvisation {seed}"
  }
}

pub fn Slate.scene(self) -> Scene {
  match self {
    :numbered(number) => scenes[number - 1]
    :improvised(seed) => improvise(seed)
  }
}

pub fn Slate.next(self) -> Slate {
  match self {
    :numbered(number) if number < scenes.size => :numbered(number + 1)
    :numbered(_) => :improvised(1)
    :improvised(seed) => :improvised(seed % seed_count + 1)
  }
}

// A film is written with a digit for each frame's gap.
pub fn film_code(film: Film) -> Text { film.gaps().map(gap => "{gap}").join("") }

// Anyone can write an address, so this keeps only the frames up to the first that can't be shot.
pub fn read_film(scene: Scene, code: Str) -> Film {
  var film = Film(scene)
  for byte in code.bytes {
    gap = Gap.of(Int(byte) - Int('0')) else break
    if not film.shoot(gap) { break }
  }

  film
}
