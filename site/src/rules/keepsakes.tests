import ../helpers/models { homemade_code }

fn listing(title: Str, ms: Int) -> Keepsake { :listing(homemade_code(title), ms) }

fn film(title: Str, gaps: Str) -> Keepsake { :film(homemade_code(title), gaps) }

// Each entry's title, and the frames of its best film.
fn listed(kept: [Keepsake]) -> List<(Text, Int?)> {
  entries(kept).map(entry => (Text(entry.made.design.title), entry.best.map(it => it.frames.size)))
}

test "the list has each scene once, newest first, with its own shortest finished film" {
  kept = [
    film("Old", "134"),
    listing("New", 9),
    film("Old", "44"),
    film("Old", "314"),
    listing("Old", 1),
    film("New", "4"),
    listing("Middle", 5),
    film("Middle", "134"),
    listing("Old", 12),
  ]
  expect listed(kept) == [("New", none), ("Middle", 3), ("Old", 2)]
}

test "a film alone lists nothing, and nor does a code that isn't a playable scene" {
  expect listed([film("Friend", "44"), :listing("2", 1), :listing("h0001000c05010841z", 2)]) == []
}

test "a new scene goes first whatever the clock says, and a listed one keeps its place" {
  kept = [listing("Old", 500), listing("Older", 200)]
  newest = listing_for(kept, homemade_code("New"), each(0, 500, 900))
  expect listed([newest] + kept[..]).map(it => it.0) == ["New", "Old", "Older"]
  expect listing_for(kept, homemade_code("Older"), 900) == kept[1]
}

fn renamed(kept: [Keepsake], from: Str, to: Str) -> List<Keepsake> {
  change = renaming(kept, homemade_code(from), homemade_code(to))
  (kept + change.added[..]).filter(it => not change.superseded.has(it))
}

fn three_scenes() -> List<Keepsake> {
  [
    listing("Corn", 9),
    listing("Hay", 5),
    listing("Hay", 12),
    film("Hay", "134"),
    listing("Rye", 1),
    film("Rye", "44"),
  ]
}

test "a renamed scene keeps its place and its films, and leaves none under its old title" {
  kept = renamed(three_scenes(), "Hay", "Oats")
  expect listed(kept) == [("Corn", none), ("Oats", 3), ("Rye", 2)]
  expect not kept.any(it => it.scene() == homemade_code("Hay"))
  expect listed(renamed(kept, "Oats", "Hay")) == listed(three_scenes())
}

test "two copies of a puzzle under one title are one, in the renamed one's place" {
  expect listed(renamed(three_scenes(), "Corn", "Rye")) == [("Rye", 2), ("Hay", 3)]
  expect listed(renamed(three_scenes(), "Rye", "Hay")) == [("Corn", none), ("Hay", 2)]
  expect listed(renamed([listing("Hay", 1), listing("Rye", 1)], "Hay", "Rye")) == [("Rye", none)]
}

test "nothing changes if the title is the same, or the scene isn't listed" {
  kept = three_scenes() + [film("Friend", "44")]
  expect listed(renamed(kept, each("Hay", "Friend"), "Hay")) == listed(kept)
}

// People have files with such names, so their form mustn't change.
expect Keepsake.parse("h00z@1500") == :listing("h00z", 1500)
expect Keepsake.parse("h00z-44") == :film("h00z", "44")
expect Keepsake.parse(each("", "h00z", "h00z@", "h00z@soon")) is none

test "a keepsake reads back from its name" (title: Text, made_at: Int) {
  for keepsake in [Keepsake.listing(homemade_code(title), made_at), film(title, "134")] {
    expect Keepsake.parse(keepsake.name()) == keepsake
  }
}
