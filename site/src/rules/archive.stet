// The player's best film of each scene.
import json { Json }
import ./film { Film }
import ./scenes { scenes }
import ./slate { SceneNumber, film_code, read_film }

// It keeps the films' codes and no scores, so that it can't claim a scene that wasn't finished.
pub data Archive { films: Map<Int, Text> = Map() }
pub Archive is Json

pub fn Archive.best(self, number: SceneNumber) -> Film? {
  claim if result is some(film) { film.is_finished() }

  film = read_film(scenes[number - 1], try @films.get(number))
  if film.is_finished() { film } else { none }
}

pub fn Archive.offer(edit self, number: SceneNumber, film: Film) {
  if not film.is_finished() { return }
  if @best(number) is some(kept) and kept.frames.size <= film.frames.size { return }
  @films[number] = film_code(film)
}

pub fn scene_numbers() -> List<SceneNumber> { List.filled_by(scenes.size, i => i + 1) }

pub fn Archive.finished_films(self) -> List<Film> {
  scene_numbers().filter_map(number => @best(number))
}

// The scene to open when the address doesn't name one.
pub fn Archive.first_unfinished(self) -> SceneNumber {
  scene_numbers().first_where(number => @best(number) is none) else 1
}
