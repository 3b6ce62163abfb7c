// Reads and writes the page's address. It's the only record of the open scene and its film, so a
// reload loses nothing, and a link shows a friend the same film.
import browser
import router
import ./best_films
import ./overlay
import ./rules/film { Film }
import ./rules/slate { Slate, film_code, follow_link, read_film }

live destination =
  follow_link(router.query("scene") else "", router.query("film") else "", best_films.first_scene)

pub live slate = @destination.slate
pub live is_astray = @destination.is_astray

live scene = @slate.scene()
pub live film = read_film(@scene, @destination.code)

fn from_codes(scene: Str, film: Str) -> Href { "?scene={scene}&film={film}" }

// The address of the open film, in the scene that has this code.
pub fn with_scene(code: Str) -> Href { from_codes(code, film_code(@film)) }

// It has only the scene and the film, whatever else is in the address.
pub fn link(named: Slate, code: Str) -> Text {
  "{window.origin}{window.location.pathname}{from_codes(named.code(), code)}"
}

// A finished film stays behind in the history, where Back finds it. Other trials are written over.
pub fn write_film(changed: Film) {
  if changed == @film { return }
  overlay.forget()
  href = from_codes(@slate.code(), film_code(changed))
  if @film.is_finished() { router.step(href) } else { router.replace(href) }
}

// The scene has a blank film. One Back returns to the scene and film that were left.
pub fn write_scene(chosen: Slate) {
  href: Href = "?scene={chosen.code()}"
  if overlay.current is none {
    router.push(href)
  } else {
    // The new scene takes over the overlay's step, and starts at the top as it would after a push.
    router.replace(href)
    window.scroll_to(0, 0)
  }
}
