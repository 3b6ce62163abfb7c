// The player's best film of each scene.
import json { Json }
import ./film { Film }
import ./scenes { scenes }
import ./slate { SceneNumber, film_code, read_film }

// It keeps the films' codes and no scores, so that it can't claim a scene that wasn't finished.
// Other files can't write `films`, but they can replace a whole archive, which no claim covers.
pub type Archive { films: Map<Int, Text> = Map() }
  claim every method { keeps_best_films(old self, self) }

pub Archive is Json

// Whether every scene that was finished still is, in no more frames.
spec fn keeps_best_films(before: Archive, after: Archive) -> Bool {
  every number: SceneNumber {
    if before.best(number) is some(was) {
      after.best(number) is some(now) and now.frames.size <= was.frames.size
    }
  }
}

pub fn Archive.new() -> Archive { Archive {} }

// Returns none if the code doesn't finish the scene.
fn finished_film(number: SceneNumber, code: Str) -> Film? {
  film = read_film(scenes[number - 1], code)
  if film.is_finished() { film } else { none }
}

pub fn Archive.best(self, number: SceneNumber) -> Film? {
  claim if result is some(film) { film.is_finished() and film.scene == scenes[number - 1] }

  finished_film(number, try @films.get(number))
}

// The film is judged by its code, as it will be when it's read back. So one that was shot of some
// other scene can't push out a good one.
pub fn Archive.offer(edit self, number: SceneNumber, film: Film) {
  claim if film.scene == scenes[number - 1] and film.is_finished() {
    @best(number) is some(best) and best.frames.size <= film.frames.size
  }

  claim every other: Int {
    other == number or @films.get(other) == (old @films).get(other)
  }

  code = film_code(film)
  proof slate.a_code_gives_the_same_film(film)
  offered = finished_film(number, code) else return
  if @best(number) is some(kept) and kept.frames.size <= offered.frames.size { return }
  @films[number] = code
}

// One film, saved apart from the rest. Its name is all that there is to it, so two saves under one
// name can't disagree.
pub data Reel { number: SceneNumber, code: Text }

pub fn Reel.name(self) -> Text { "{@number}-{@code}" }

pub fn Reel.parse(name: Str) -> Reel? {
  (number, code) = name.cut('-')
  Reel { number: try SceneNumber.of(try number.to_int()), code: try code }
}

pub fn Archive.reels(self) -> List<Reel> {
  scene_numbers().filter_map(number => Reel { number, code: film_code(try @best(number)) })
}

spec fn Archive.is_as_good_as(self, reel: Reel) -> Bool {
  if finished_film(reel.number, reel.code) is some(film) {
    @best(reel.number) is some(best) and best.frames.size <= film.frames.size
  }
}

// The best of each scene, whether it's here or on a reel.
pub fn Archive.with_reels(self, reels: [Reel]) -> Archive {
  claim keeps_best_films(self, result)
  claim every reel in reels { result.is_as_good_as(reel) }

  var whole = copy self
  for done, reel in reels {
    invariant keeps_best_films(self, whole)
    invariant every i in 0..done { whole.is_as_good_as(reels[i]) }

    if finished_film(reel.number, reel.code) is some(film) { whole.offer(reel.number, film) }
  }

  whole
}

pub fn scene_numbers() -> List<SceneNumber> { List.filled_by(scenes.size, i => i + 1) }

pub fn Archive.finished_films(self) -> List<Film> {
  scene_numbers().filter_map(number => @best(number))
}

// The scene to open when the address doesn't name one.
pub fn Archive.first_unfinished(self) -> SceneNumber {
  scene_numbers().first_where(number => @best(number) is none) else 1
}
