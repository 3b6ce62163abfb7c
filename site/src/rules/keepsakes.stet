// What's saved of homemade scenes, and the list that it makes.
import ./design { Design }
import ./film { Film }
import ./homemade { Homemade }
import ./scene { Scene }
import ./slate { read_film }

// A scene's place in the list, or a film that finished it. `scene` is the scene's code, and
// `made_at` is in milliseconds. As with a reel, its name is all that there is to it, so two saves
// under one name can't disagree.
pub type Keepsake = listing(scene: Text, made_at: Int) | film(scene: Text, gaps: Text)

pub fn Keepsake.scene(self) -> Str {
  match self {
    :listing(scene, _) | :film(scene, _) => scene
  }
}

pub fn Keepsake.name(self) -> Text {
  match self {
    :listing(scene, made_at) => "{scene}@{made_at}"
    :film(scene, gaps) => "{scene}-{gaps}"
  }
}

pub fn Keepsake.parse(name: Str) -> Keepsake? {
  if name.cut('@') is (scene, some(ms)) { return :listing(scene, try ms.to_int()) }

  (scene, gaps) = name.cut('-')
  :film(scene, try gaps)
}

// A scene that's listed keeps its place. A new one goes first, even if the clock has been put back.
pub fn listing_for(kept: [Keepsake], scene: Str, now: Int) -> Keepsake {
  var made_at = now
  for keepsake in kept {
    :listing(other, earlier) = keepsake else continue
    if other == scene { return keepsake }
    made_at = max(made_at, earlier + 1)
  }

  :listing(scene, made_at)
}

pub data Entry { key code: Text, made: Homemade, made_at: Int, best: Film? }

// The scenes that are listed, newest first. One that two tabs both listed is there once.
pub fn entries(kept: [Keepsake]) -> List<Entry> {
  var listed = Map<Text, Int>()
  for keepsake in kept {
    :listing(code, made_at) = keepsake else continue
    listed[code] = min(made_at, listed.get(code) else made_at)
  }

  var found = List<Entry>()
  for code, made_at in listed {
    if entry_for(code, made_at, kept) is some(entry) { found.push(entry) }
  }

  found.sorted_by(entry => entry.made_at).reversed()
}

fn entry_for(code: Str, made_at: Int, kept: [Keepsake]) -> Entry? {
  made = try Homemade.checked(try Design.parse(code))
  Entry { code, made, made_at, best: best_film(made.scene(), code, kept) }
}

// A film is replayed, and only counts if it finishes the scene.
fn best_film(scene: Scene, code: Str, kept: [Keepsake]) -> Film? {
  var best: Film? = none
  for keepsake in kept {
    :film(of, gaps) = keepsake else continue
    if of != code { continue }
    film = read_film(scene, gaps)
    if not film.is_finished() { continue }
    if best is some(shortest) and shortest.frames.size <= film.frames.size { continue }
    best = film
  }

  best
}
