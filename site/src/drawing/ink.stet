// The color in which a preview draws some text.
import ../rules/markup { Color }

pub data Ink { red: u8, green: u8, blue: u8 }

const plain = Ink { red: 255, green: 255, blue: 255 }

// A color that the preview doesn't know by name still has to look colored.
const unfamiliar = Ink { red: 110, green: 235, blue: 225 }

table hex_for(name: Str) -> Str? {
  "white"            => "ffffff"
  "red"              => "ff8578"
  "orange"           => "ffab5c"
  "gold" or "yellow" => "ffd95e"
  "green"            => "8ceb87"
  "blue"             => "8fcdff"
  "purple"           => "d3a6ff"
  "pink"             => "ffa3d1"
  "gray" or "grey"   => "aab1cc"
  else               => none
}

// The innermost color wins.
pub fn ink_of(open: [Color]) -> Ink {
  color = open.last() else return plain
  name = (color.value else color.tag).lower_ascii()
  from_hex(hex_for(name) else name.strip_prefix("#") else "") else unfamiliar
}

fn from_hex(digits: Str) -> Ink? {
  full = if digits.size == 3 { digits.char_list().map(c => "{c}{c}").join("") } else { "{digits}" }
  if full.size != 6 { return none }
  number = try full.parse_digits(16)
  Ink { red: u8.wrap(number >> 16), green: u8.wrap(number >> 8), blue: u8.wrap(number) }
}

expect ink_of([]) == plain

expect ink_of([Color { tag: "red" }, Color { tag: "Gold" }])
  == Ink { red: 255, green: 217, blue: 94 }

expect ink_of([Color { tag: "color", value: "#08f" }]) == Ink { red: 0, green: 136, blue: 255 }
expect ink_of([Color { tag: each("c2", "#12", "#ggg") }]) == unfamiliar
