import ../helpers { homemade_code }

fn listing(title: Str, ms: Int) -> Keepsake { :listing(homemade_code(title), ms) }

fn film(title: Str, gaps: Str) -> Keepsake { :film(homemade_code(title), gaps) }

// Each entry's title, and the frames of its best film.
fn listed(kept: [Keepsake]) -> List<(Text, Int?)> {
  entries(kept).map(entry => (Text(entry.made.design.title), entry.best.map(it => it.frames.size)))
}

test "the list has each scene once, newest first, with its own shortest finished film" {
  kept = [
    film("Old", "134"),
    listing("New", 9),
    film("Old", "44"),
    film("Old", "314"),
    listing("Old", 1),
    film("New", "4"),
    listing("Middle", 5),
    film("Middle", "134"),
    listing("Old", 12),
  ]
  expect listed(kept) == [("New", none), ("Middle", 3), ("Old", 2)]
}

test "a film alone lists nothing, and nor does a code that isn't a playable scene" {
  expect listed([film("Friend", "44"), :listing("2", 1), :listing("h0001000c05010841z", 2)]) == []
}

test "a new scene goes first whatever the clock says, and a listed one keeps its place" {
  kept = [listing("Old", 500), listing("Older", 200)]
  newest = listing_for(kept, homemade_code("New"), each(0, 500, 900))
  expect listed([newest] + kept[..]).map(it => it.0) == ["New", "Old", "Older"]
  expect listing_for(kept, homemade_code("Older"), 900) == kept[1]
}

// People have files with such names, so their form mustn't change.
expect Keepsake.parse("h00z@1500") == :listing("h00z", 1500)
expect Keepsake.parse("h00z-44") == :film("h00z", "44")
expect Keepsake.parse(each("", "h00z", "h00z@", "h00z@soon")) is none

test "a keepsake reads back from its name" (title: Text, made_at: Int) {
  for keepsake in [Keepsake.listing(homemade_code(title), made_at), film(title, "134")] {
    expect Keepsake.parse(keepsake.name()) == keepsake
  }
}
