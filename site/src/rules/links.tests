// A link or a saved film holds only a scene's code and some gaps, so a code has to mean the same
// puzzle for good. What's expected here is what the game first showed. If a change fails these
// tests, it has broken people's links: give the new scenes new codes, and leave these as they are.
import codec
import sha256 { sha256 }
import ./maps { TownMap }
import ./slate { Slate }

// The title and par, then each wagon's spokes and speed, street, start and mark.
fn puzzle(code: Str) -> List<Text> {
  scene = (Slate.parse(code) else panic("{code} isn't a scene")).scene()
  wagons = scene.wagons.map(wagon => {
    (wheel, street) = (wagon.wheel, wagon.street)
    road = "{street.heading.name} {street.line} ({street.first} to {street.last})"
    "{wheel.spokes}x{wheel.speed} on {road}, from {wagon.start} to {wagon.mark}"
  })

  ["{scene.title}, par {scene.par}"] + wagons
}

fn fingerprint(codes: [Text]) -> Text {
  codec.hex(sha256(codes.flat_map(code => puzzle(code)).join("\n"))).first_bytes(12)
}

test "each written scene is still the same puzzle" {
  expect puzzle("2") == [
    "The Wrong Way, par 1",
    "6x3 on east 5 (0 to 10), from 3 to 7",
    "4x3 on north 5 (0 to 10), from 8 to 2",
  ]
  expect List.filled_by(12, i => fingerprint(["{i + 1}"])) == [
    "c9ceb77f76e2", "8f963599125c", "606a2dfbabba", "3549266285b1", "edc3fd0ed7a3", "8a708470d4b9",
    "be513ff451c6", "2a0a82a48f26", "6e42c8735fa2", "5814eeae4868", "bd5113714dbf", "8914315a800c",
  ]
}

test "each improvised scene is still the same puzzle" {
  set_time_limit(120s)
  expect puzzle("i1") == [
    "Mix-Up at Flicker Ridge, par 2",
    "5x7 on east 3 (0 to 10), from 9 to 3",
    "6x7 on east 7 (0 to 10), from 10 to 7",
    "12x7 on north 5 (0 to 10), from 7 to 9",
  ]

  // Each fingerprint covers 111 scenes, so the nine cover them all.
  parts = List.filled_by(9, part => List.filled_by(111, i => "i{111 * part + i + 1}"))
  expect parts.map(codes => fingerprint(codes)) == [
    "65fcbc216f00", "134e07fc9030", "34fb10af1047", "4d9bd83bddde", "9bc37542684f", "d99fc0f80af3",
    "b6984c9f6ef2", "a10ec4041a53", "03ce0cdc2103",
  ]
}

test "each number in a homemade scene's code is still the same map and street" {
  maps = TownMap.all.map(map => {
    map.streets.map(it => "{it.heading.name} {it.line} ({it.first} to {it.last})").join(", ")
  })

  expect maps == [
    "east 5 (0 to 10), north 5 (0 to 10)",
    "east 5 (0 to 11), north 3 (1 to 9), north 8 (1 to 9)",
    "east 3 (0 to 10), east 7 (0 to 10), north 5 (0 to 10)",
    "east 5 (0 to 11), north 6 (0 to 10)",
    "east 3 (0 to 9), east 6 (0 to 9), north 3 (0 to 9), north 6 (0 to 9)",
  ]
}
