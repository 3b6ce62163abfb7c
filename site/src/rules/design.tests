import ../helpers/models { random_layout }
import ./scenes { scenes }

expect title_from(each("", "  ", "\u{a0}\u{3000}")) == "Untitled"
expect title_from(" Hay  &  Oats ") == "Hay  &  Oats"

fn code_of(hex: Str) -> Text { "h{hex.replace(" ", "")}z" }

// People have links with such codes, so their form mustn't change.
test "a code has the map, the wagons and the title" {
  design = Design { title: "¡Hi", layout: Layout.copying(scenes[1]) }
  expect design.code() == code_of("00 02  00 06 03 03 07  01 04 03 08 02  c2a1 48 69")
}

test "any design reads back from its code, and from no part of it" (seed: u16, typed: Text) {
  design = Design {
    title: title_from(typed.first_chars(longest_title)),
    layout: random_layout(seed),
  }

  code = design.code()
  expect Design.parse(code) == design
  for size in 0..code.size { expect Design.parse(code.first_bytes(size)) is none }
}

test "a title can have forty characters of any size, and no more" {
  expect Design.parse(code_of("00 01  00 06 01 01 08 {"f09f90b4".repeat(40)}"))?.title
    == "🐴".repeat(40)
  expect Design.parse(code_of("00 01  00 06 01 01 08 {"41".repeat(41)}")) is none
}

test "a code for what the workshop can't make is refused" {
  expect Design.parse(code_of("00 01  00 06 01 01 08  41")) is not none
  for hex in [
    "",
    "05 01  00 06 01 01 08  41",
    "00 00  41",
    "00 02  00 06 01 01 08  41",
    "00 05 {"00 06 01 01 08".repeat(5)} 41",
    "00 01  02 06 01 01 08  41",
    "00 01  00 07 01 01 08  41",
    "00 01  00 06 00 01 08  41",
    "00 01  00 06 0a 01 08  41",
    "00 01  00 06 01 0b 08  41",
    "00 01  00 06 01 01 0b  41",
    "01 01  01 06 01 00 08  41",
    "00 01  00 06 01 01 08",
    "00 01  00 06 01 01 08  20",
    "00 01  00 06 01 01 08  ff",
  ] {
    expect Design.parse(code_of(hex)) is none
  }
}
