// All that someone chooses when they make a scene, and how that's written in a link.
import codec
import unicode
import ./layout { Layout }
import ./maps { TownMap }
import ./scene { Wagon }
import ./wheel { Speed, Spokes, Wheel }

pub const longest_title = 40

pub type Title = Text where 1 <= it.char_count() <= longest_title and unicode.trim(it) == it

pub fn title_from(typed: Str) -> Title {
  require typed.char_count() <= longest_title

  trimmed = unicode.trim(typed)
  if trimmed.is_empty() { "Untitled" } else { trimmed }
}

// Two that are equal are one scene.
pub data Design { title: Title, layout: Layout }

// A code is "h", some bytes in hex, and "z". Nothing in it needs escaping, and one that has been
// cut short lacks its last letter.
pub fn Design.code(self) -> Text { "h{codec.hex(@bytes())}z" }

pub fn Design.parse(code: Str) -> Design? {
  digits = try (try code.strip_prefix("h")).strip_suffix("z")
  read_design(try codec.from_hex(digits))
}

pub proof fn a_code_names_its_design(design: Design) {
  claim if design.code() returns code { Design.parse(code) == design }
}

pub proof fn a_cut_code_names_nothing(design: Design, cut: Str) {
  claim if design.code() returns code and cut.size < code.size and code.starts_with(cut) {
    Design.parse(cut) is none
  }
}

const header_size = 2
const wagon_size = 5

// The map, the number of wagons, each wagon, and then the title.
fn Design.bytes(self) -> List<u8> {
  claim spells(result, self)

  var bytes: List<u8> = [u8(Int(@layout.map)), u8(@layout.wagons.size)]
  for i, wagon in @layout.wagons {
    invariant bytes.size == header_size + i * wagon_size
      and bytes[0] == Int(@layout.map)
      and bytes[1] == @layout.wagons.size
    invariant every j in 0..i {
      spells_wagon(bytes, header_size + j * wagon_size, @layout.map, @layout.wagons[j])
    }

    (street, wheel) = (@layout.street_number(i), wagon.wheel)
    bytes.extend([u8(street), u8(wheel.spokes), u8(wheel.speed), u8(wagon.start), u8(wagon.mark)])
  }

  bytes.extend(@title)
  bytes
}

spec fn spells(bytes: [u8], design: Design) -> Bool {
  (map, wagons) = (design.layout.map, design.layout.wagons)
  title_at = header_size + wagons.size * wagon_size
  bytes.size >= title_at
    and bytes[0] == Int(map)
    and bytes[1] == wagons.size
    and bytes[title_at..] == design.title.bytes
    and every i, wagon in wagons {
      spells_wagon(bytes, header_size + i * wagon_size, map, wagon)
    }
}

spec fn spells_wagon(bytes: [u8], at: Int, map: TownMap, wagon: Wagon) -> Bool {
  map.streets.get(bytes[at]) == wagon.street
    and bytes[at + 1] == wagon.wheel.spokes
    and bytes[at + 2] == wagon.wheel.speed
    and bytes[at + 3] == wagon.start
    and bytes[at + 4] == wagon.mark
}

fn read_design(bytes: [u8]) -> Design? {
  claim every design: Design {
    if spells(bytes, design) { result == design }
  }

  map = try TownMap.all.get(try bytes.get(0))
  count = Int(try bytes.get(1))
  title_at = header_size + count * wagon_size
  if bytes.size < title_at { return none }

  var wagons = List<Wagon>()
  for i in 0..count {
    invariant every j in 0..i {
      spells_wagon(bytes, header_size + j * wagon_size, map, wagons[j])
    }

    wagons.push(try read_wagon(map, bytes, header_size + i * wagon_size))
  }

  Design {
    title: try Title.of(try bytes[title_at..].utf8()),
    layout: try Layout.checked(map, wagons),
  }
}

fn read_wagon(map: TownMap, bytes: [u8], at: Int) -> Wagon? {
  Wagon {
    street: try map.streets.get(bytes[at]),
    wheel: Wheel { spokes: try Spokes.of(bytes[at + 1]), speed: try Speed.of(bytes[at + 2]) },
    start: bytes[at + 3],
    mark: bytes[at + 4],
  }
}
