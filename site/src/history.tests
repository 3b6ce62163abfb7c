// What the browser's Back and Forward do.
import random
import test_tabs { BrowserTab, css, open_tab, wait }
import ./helpers/models { gaps_of, replay }
import ./helpers/page { has_dialog, heading, needs, shoot, status, strip }
import ./rules/design { Design }
import ./rules/film { Film }
import ./rules/homemade { Homemade }
import ./rules/layout { Layout }
import ./rules/slate { Slate }
import ./rules/solver

with test_tabs

fn watch_second_scene() -> BrowserTab {
  tab = open_tab("/?scene=1&film=43")
  tab.click("Next scene")
  shoot(tab, [8])
  tab.click("Watch the movie")
  expect has_dialog(tab)
  tab
}

fn expect_first_scene_finished(tab: BrowserTab) {
  expect not has_dialog(tab) and heading(tab) == "Scene 1 A Stranger Rolls In"
  expect status(tab) == "All parked in 2 frames, the fewest possible!"
}

test "Back closes the movie, and does nothing else" {
  tab = watch_second_scene()
  tab.back()
  expect not has_dialog(tab) and heading(tab) == "Scene 2 The Wrong Way"
  expect status(tab) == "All parked in 1 frame, the fewest possible!"
  tab.back()
  expect_first_scene_finished(tab)
}

test "leaving the movie by Close or Escape costs no extra Back" {
  tab = watch_second_scene()
  if each(true, false) { tab.click("Close") } else { tab.press("escape") }
  tab.back()
  expect_first_scene_finished(tab)
}

test "Back closes a dialog on a page that was opened straight from a link" {
  tab = open_tab("/?scene=3&film=5")
  for button in ["Scenes", "How it works"] {
    tab.click(button)
    tab.back()
    expect not has_dialog(tab) and needs(tab) == ["Ada needs +4", "Bess needs +1"]
  }

  tab.click("Scenes")
  tab.click(css(".title", text: "2. The Wrong Way"))
  expect not has_dialog(tab) and heading(tab) == "Scene 2 The Wrong Way"
  tab.back()
  expect not has_dialog(tab) and heading(tab) == "Scene 3 Of Two Minds"
  expect strip(tab) == ["start", "gap 5", "2", "spare"]
}

test "neither Watch all my scenes nor Improvise a scene costs an extra Back" {
  tab = watch_second_scene()
  tab.click("Close")
  tab.click("Scenes")
  tab.click(each("Watch all my scenes", "Improvise a scene"))
  tab.back()
  expect not has_dialog(tab) and tab.address() == "/?scene=2&film=8"
  tab.back()
  expect_first_scene_finished(tab)
}

test "closing a dialog returns to the very address that it was opened at" {
  tab = open_tab(each("/", "/?scene=99&film=4", `/?scene=3&film=5x&from=a\b#top`))
  before = tab.address()
  tab.click("How it works")
  tab.click("Close")
  expect not has_dialog(tab) and tab.address() == before
}

test "Forward reopens a dialog, but never over a film that has changed since" {
  tab = open_tab("/?scene=1&film=2")
  tab.click("Scenes")
  tab.back()
  tab.forward()
  expect dialog_name(tab) == "Scenes"
  tab.back()
  shoot(tab, [4])
  tab.forward()
  expect not has_dialog(tab) and strip(tab) == ["start", "gap 2", "gap 4", "spare"]
}

test "an address that was copied during the movie opens its film, with nothing over it" {
  tab = open_tab("/?scene=1&film=43")
  tab.click("Watch the movie")
  friend = open_tab(tab.address(), browser: "friend")
  expect_first_scene_finished(friend)
  expect friend.address() == "/?scene=1&film=43"
}

test "on a phone, closing the movie keeps the player's place, and the next scene starts at the top" {
  tab = open_tab("/?scene=1&film=43")
  tab.resize(340, 500)
  tab.scroll_by(css("html"), 0.0, 200.0)
  top = tab.bounding_box(css("h1")).y
  expect top < 0.0
  tab.click("Watch the movie")
  tab.back()
  expect tab.bounding_box(css("h1")).y == top
  tab.click("Watch the movie")
  tab.click(next_scene_button(tab))
  expect tab.bounding_box(css("h1")).y >= 0.0
}

test "Back restores a finished film after a retake, and Forward returns to the newer attempt" {
  tab = open_tab("/?scene=i500&film=84")
  tab.press("r")
  shoot(tab, [1])
  tab.back()
  expect strip(tab) == ["start", "gap 8", "gap 4", "spare"] and tab.is_visible("Watch the movie")
  tab.forward()
  expect strip(tab) == ["start", "gap 1", "2", "spare"]
}

test "one Back restores a finished film after several undos" {
  tab = open_tab("/?scene=12&film=1583")
  for _ in 0..3 { tab.click("Undo") }
  expect strip(tab) == ["start", "gap 1", "2", "3", "4", "spare"]
  tab.back()
  expect strip(tab) == ["start", "gap 1", "gap 5", "gap 8", "gap 3", "spare"]
}

test "each finished film that's cut by the keyboard has a step of its own" {
  tab = open_tab("/?scene=1&film=43")
  tab.set_frame_rate(4)
  for key in ["r", "3", "s", "4", "s"] {
    tab.press(key)
    wait(3s)
  }

  tab.press("z")
  tab.press_in("Scenes", "enter")
  tab.back()
  expect not has_dialog(tab) and strip(tab) == ["start", "gap 3", "2", "spare"]
  tab.back()
  expect strip(tab) == ["start", "gap 3", "gap 4", "spare"]
  tab.back()
  expect strip(tab) == ["start", "gap 4", "gap 3", "spare"]
}

// `renamed` is the scene that it'll show when it's next come to, if that has another title.
data Place { slate: Slate, film: Film, renamed: Slate? = none }

// A plain model of the history: the places that Back and Forward lead to, and where the player is.
data Trail {
  places: List<Place>,
  at: Int = 0,
  dialog: Text? = none,
  // A dialog was closed at the last place, so the browser still offers Forward there.
  has_closed_dialog: Bool = false,
  finished: List<Slate> = [],
}

fn Trail.first_unfinished(self) -> Int {
  List.filled_by(12, i => i + 1).first_where(number => not @finished.has(:numbered(number))) else 1
}

fn Trail.here(self) -> read Place { @places[@at] }

fn Trail.go_on_to(edit self, place: Place) {
  @places.truncate(@at + 1)
  @places.push(place)
  @at += 1
  @dialog = none
  @has_closed_dialog = false
}

fn Trail.go_on_to_scene(edit self, slate: Slate) {
  for edit place in @places {
    if place.slate == slate { place.renamed = none }
  }

  @go_on_to(Place { slate, film: Film(slate.scene()) })
}

fn Trail.take_new_title(edit self) {
  slate = copy @here().renamed else return
  film = replay(slate.scene(), gaps_of(@here().film)) else panic("the film didn't fit")
  @places[@at] = Place { slate, film }
}

// Only a finished film is worth a step.
fn Trail.cut_to(edit self, kept: Size) {
  var shorter = copy @here()
  shorter.film.cut_to(kept)
  if @here().film.is_finished() { @go_on_to(shorter) } else { @places[@at] = shorter }
}

fn Trail.open(edit self, dialog: Str) {
  @places.truncate(@at + 1)
  @dialog = Text(dialog)
}

fn Trail.close(edit self) {
  if @dialog is not none { @has_closed_dialog = true }
  @dialog = none
}

type Move =
  | back
  | forward
  | reload
  | shoot
  | undo
  | retake
  | cut_at_still
  | open_scenes
  | open_help
  | watch
  | watch_all
  | close
  | escape
  | next_scene
  | choose_scene
  | open_workshop
  | play
  | rename

fn Trail.allows(self, move: Move, tab: BrowserTab) -> Bool {
  is_clear = @dialog is none
  match move {
    :back => not is_clear or @at > 0
    :forward => is_clear and (@at < @places.size - 1 or @has_closed_dialog)
    :reload => true
    :shoot => is_clear and @here().film.can_shoot()
    :undo | :retake | :cut_at_still => is_clear and not @here().film.frames.is_empty()
    :open_scenes | :open_help => is_clear
    :watch => is_clear and @here().film.is_finished()
    :watch_all => @dialog == "Scenes" and tab.is_enabled("Watch all my scenes")
    :close | :escape => not is_clear
    :next_scene => tab.count(next_scene_button(tab)) > 0
    :choose_scene | :open_workshop => @dialog == "Scenes"
    :play => @dialog == "Workshop"
    :rename => tab.count(css(rename_open_scene)) > 0
  }
}

const rename_open_scene = ".homemade li:has([aria-current]) .rename"

fn next_scene_button(tab: BrowserTab) -> Text {
  css(if has_dialog(tab) { "dialog button" } else { "button" }, text: "Next scene")
}

fn dialog_name(tab: BrowserTab) -> Text? {
  if has_dialog(tab) { tab.name_of(css("dialog")) } else { none }
}

// Makes a move both in the tab and in the model.
fn Trail.make(edit self, move: Move, tab: BrowserTab, edit dice: random.Rng) {
  match move {
    :back => {
      tab.back()
      if @dialog is none { @at -= 1 } else { @close() }
    }
    :forward => {
      tab.forward()

      // Past the last place it may reopen a dialog, or do nothing.
      if @at < @places.size - 1 { @at += 1 } else { @dialog = dialog_name(tab) }
    }
    :reload => {
      tab.reload()
      @close()
      for edit place in @places { place.renamed = none }
    }
    :shoot => {
      gap = if solver.hint(@here().film) is some(:try_gap(best)) { best } else { 1 }
      shoot(tab, [gap])
      expect @places[@at].film.shoot(gap)
      if @here().film.is_finished() { @finished.push(copy @here().slate) }
    }
    :undo => {
      if dice.below(2) == 0 { tab.click("Undo") } else { tab.press("z") }
      @cut_to(@here().film.frames.size - 1)
    }
    :retake => {
      if dice.below(2) == 0 { tab.click("Retake") } else { tab.press("r") }
      @cut_to(0)
    }
    :cut_at_still => {
      kept = dice.below(@here().film.frames.size)
      tab.click(css(".strip li:nth-child({kept + 1}) button"))
      @cut_to(kept)
    }
    :open_scenes | :open_help => {
      name = if move == :open_scenes { "Scenes" } else { "How it works" }
      tab.click(name)
      @open(name)
    }
    :watch | :watch_all => {
      tab.click(if move == :watch { "Watch the movie" } else { "Watch all my scenes" })
      @open("The movie")
    }
    :close | :escape => {
      if move == :close { tab.click("Close") } else { tab.press("escape") }
      @close()
    }
    :next_scene => {
      tab.click(next_scene_button(tab))
      @go_on_to_scene(@here().slate.next(@first_unfinished()))
    }
    :choose_scene => {
      scene = 1 + dice.below(2)
      tab.click(css("dialog > ol li:nth-child({scene}) .scene"))
      if @here().slate == :numbered(scene) { @close() } else { @go_on_to_scene(:numbered(scene)) }
    }
    :open_workshop => {
      tab.click("Make a scene")
      @open("Workshop")
    }
    :play => {
      tab.click("Play")
      scene = copy @here().film.scene
      made = Homemade.checked(Design { title: scene.title, layout: Layout.copying(scene) })
      @go_on_to_scene(:homemade(made else panic("a copy isn't playable")))
    }
    :rename => {
      title = "Take {dice.below(3)}"
      tab.click(css(rename_open_scene))
      tab.type("Title", title)
      tab.press("enter")
      before = copy @here().slate
      :homemade(made) = before else panic("a written scene has a Rename")
      for edit place in @places {
        if (place.renamed else place.slate) == before {
          place.renamed = :homemade(made.retitled(title))
        }
      }
    }
  }

  @take_new_title()
}

fn Trail.expect_shown(self, tab: BrowserTab) {
  expect dialog_name(tab) == @dialog
  expect heading(tab) == "{@here().slate.label()} {@here().film.scene.title}"
  expect strip(tab).filter(still => still.starts_with("gap"))
    == gaps_of(@here().film).map(gap => "gap {gap}")
}

test "after any moves, Back and Forward lead where the model says" {
  set_time_limit(120s)
  var dice = random.new(each(1..=8))
  tab = open_tab("/?scene=2")
  var trail = Trail {
    places: [Place { slate: :numbered(2), film: Film(Slate.numbered(2).scene()) }],
  }

  for _ in 0..50 {
    // Some are made likelier, so that films get finished, and scenes get made and renamed.
    moves = (
      Move.all[..] + [Move.shoot, :shoot, :open_workshop, :play, :play, :rename, :rename, :rename]
    ).filter(move => trail.allows(move, tab))
    trail.make(moves[dice.below(moves.size)], tab, edit dice)
    trail.expect_shown(tab)
  }

  // A step too many, anywhere in the history, shows up on the way back.
  while trail.allows(:back, tab) {
    trail.make(:back, tab, edit dice)
    trail.expect_shown(tab)
  }
}
