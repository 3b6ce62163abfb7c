// What's saved of homemade scenes, and the list that it makes.
import ./design { Design }
import ./film { Film }
import ./homemade { Homemade }
import ./scene { Scene }
import ./slate { read_film }

// A scene's place in the list, or a film that finished it. `scene` is the scene's code, and
// `made_at` is in milliseconds. As with a reel, its name is all that there is to it, so two saves
// under one name can't disagree.
pub type Keepsake = listing(scene: Text, made_at: Int) | film(scene: Text, gaps: Text)

pub fn Keepsake.scene(self) -> Str {
  match self {
    :listing(scene, _) | :film(scene, _) => scene
  }
}

pub fn Keepsake.name(self) -> Text {
  match self {
    :listing(scene, made_at) => "{scene}@{made_at}"
    :film(scene, gaps) => "{scene}-{gaps}"
  }
}

pub fn Keepsake.parse(name: Str) -> Keepsake? {
  if name.cut('@') is (scene, some(ms)) { return :listing(scene, try ms.to_int()) }

  (scene, gaps) = name.cut('-')
  :film(scene, try gaps)
}

// A scene that's listed keeps its place. A new one goes first, even if the clock has been put back.
pub fn listing_for(kept: [Keepsake], scene: Str, now: Int) -> Keepsake {
  var made_at = now
  for keepsake in kept {
    :listing(other, earlier) = keepsake else continue
    if other == scene { return keepsake }
    made_at = max(made_at, earlier + 1)
  }

  :listing(scene, made_at)
}

// The same place in the list, or the same gaps, for another scene.
fn Keepsake.moved_to(self, scene: Str) -> Keepsake {
  match self {
    :listing(_, made_at) => :listing(scene, made_at)
    :film(_, gaps) => :film(scene, gaps)
  }
}

fn Keepsake.lists(self, scene: Str) -> Bool { self is :listing(code, _) and code == scene }

// A title is part of a scene's code, so a renaming moves the scene's keepsakes to another code.
pub data Renaming { added: List<Keepsake> = [], superseded: List<Keepsake> = [] }

// A scene that already has the new code keeps its films, and gives up its place in the list.
pub fn renaming(kept: [Keepsake], from: Str, to: Str) -> Renaming {
  spec is_listed = kept.any(it => it.lists(from))
  claim if not is_listed { result.added.is_empty() and result.superseded.is_empty() }

  // The scene's place and its films go to the new code, and none stays under the old.
  claim every keepsake in kept {
    if is_listed and keepsake.scene() == from {
      result.added.has(keepsake.moved_to(to)) and result.superseded.has(keepsake) == (from != to)
    }
  }

  // The new code gets nothing else, and has no other place in the list.
  claim every keepsake in result.added {
    keepsake.scene() == to and kept.has(keepsake.moved_to(from))
  }

  claim every keepsake in kept {
    if is_listed and keepsake.lists(to) {
      result.added.has(keepsake) or result.superseded.has(keepsake)
    }
  }

  if not kept.any(it => it.lists(from)) { return Renaming {} }

  added = kept.filter(it => it.scene() == from).map(it => it.moved_to(to))
  superseded = kept.filter(it => (it.scene() == from or it.lists(to)) and not added.has(it))
  Renaming { added, superseded }
}

// Whatever is renamed to whatever, every film and every listed scene is still there afterward, as
// it was or under the new code.
pub proof fn a_renaming_loses_nothing(kept: [Keepsake], from: Str, to: Str) {
  claim if renaming(kept, from, to) returns change {
    every gone in change.superseded {
      not change.added.has(gone) and match gone {
        :film(scene, gaps) => scene == from and change.added.has(:film(to, gaps))
        :listing(scene, _) =>
          (scene == from or scene == to) and change.added.any(it => it.lists(to))
      }
    }
  }
}

pub data Entry { key code: Text, made: Homemade, made_at: Int, best: Film? }

// The scenes that are listed, newest first. One that two tabs both listed is there once.
pub fn entries(kept: [Keepsake]) -> List<Entry> {
  // A listing is only passed over if its code isn't a playable scene.
  claim every keepsake in kept {
    if keepsake is :listing(code, _) and scene_named(code) is not none {
      any entry in result { entry.code == code }
    }
  }

  claim every entry in result {
    entry.best == best_film(entry.made.scene(), entry.code, kept)
  }

  var found = List<Entry>()
  listed = first_listings(kept)
  for code, made_at in listed {
    invariant every done, _ in listed {
      if not _rest.has(done) and scene_named(done) is not none {
        any entry in found { entry.code == done }
      }
    }

    made = scene_named(code) else continue
    found.push(Entry { code, made, made_at, best: best_film(made.scene(), code, kept) })
  }

  found.sorted_by(entry => -entry.made_at)
}

// When each scene was first listed.
fn first_listings(kept: [Keepsake]) -> Map<Text, Int> {
  claim every keepsake in kept {
    if keepsake is :listing(code, _) { result.has(code) }
  }

  var listed = Map<Text, Int>()
  for keepsake in kept {
    :listing(code, made_at) = keepsake else continue
    listed[code] = min(made_at, listed.get(code) else made_at)
  }

  listed
}

fn scene_named(code: Str) -> Homemade? { Homemade.checked(try Design.parse(code)) }

// A film is replayed, and only counts if it finishes the scene.
fn best_film(scene: Scene, code: Str, kept: [Keepsake]) -> Film? {
  claim if result is some(film) { film.scene == scene and film.is_finished() }
  claim every keepsake in kept { is_as_good(result, scene, code, keepsake) }

  var best: Film? = none
  for keepsake in kept {
    :film(of, gaps) = keepsake else continue
    if of != code { continue }
    film = read_film(scene, gaps)
    if not film.is_finished() { continue }
    if best is some(shortest) and shortest.frames.size <= film.frames.size { continue }
    best = film
  }

  best
}

// Whether `best` is no longer than this keepsake, if that's a film that finishes the scene.
spec fn is_as_good(best: Film?, scene: Scene, code: Str, keepsake: Keepsake) -> Bool {
  :film(of, gaps) = keepsake else return true
  if of == code and read_film(scene, gaps) returns film and film.is_finished() {
    best is some(shortest) and shortest.frames.size <= film.frames.size
  }
}
