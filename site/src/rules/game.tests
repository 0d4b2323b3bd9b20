// Reads a script as a game would. It shares no code with the fitter, so that it can check it.

// The game's tables, as an editor would paste them. `letter_width` and `words_in_row` repeat them.
pub const widths = "il.,! 2\nabcdefghknorstuvy?@>(/) 5\nmwYSN 8\nspace 3"
pub const placeholders = "hero = lil | up to 3 of i m"
pub const choice_indent = 6

fn letter_width(letter: Char) -> Int {
  if letter == ' ' {
    3
  } else if "il.,!".char_list().has(letter) {
    2
  } else if "mwYSN".char_list().has(letter) {
    8
  } else {
    5
  }
}

// Each letter or code that the game comes to, with the colors that are open there.
pub data Played {
  symbols: List<(Text, List<Text>)> = [],
  words: List<Text> = [],
  open: List<Text> = [],
}

pub fn play(text: Str) -> Played {
  var played = Played {}, shown = ""
  var rest =
    text.replace("[br]", " ").replace(`\n`, " ").replace("[box]", " ").replace("\n> ", "\n")
  while not rest.is_empty() {
    first = rest.first_chars(1)
    symbol = match first {
      "<" => rest.cut('>').0 + ">"
      "[" => rest.cut(']').0 + "]"
      "\\" => rest.first_chars(2)
      else => "{first}"
    }

    rest = "{rest[symbol.size..]}"
    if symbol.starts_with("</") {
      expect played.open.pop() == symbol.replace("/", "")
    } else if symbol.starts_with("<") {
      played.open.push(symbol)
    } else if symbol.is_blank() {
      shown += " "
    } else {
      letter = symbol.trim_prefix("\\")
      played.symbols.push((letter, if symbol.starts_with("[") { [] } else { played.open }))
      shown += if symbol == "[page]" { " " } else if symbol.starts_with("[") { "" } else { letter }
    }
  }

  played.words = shown.words().list().map(word => "{word}")
  played
}

pub fn written_boxes(output: Str) -> List<Text> {
  output.replace("[page]\n", "[box]\n").split_text("[box]\n").map(box => "{box}")
}

// A row by itself may have only one end of a color, so its colors are read as plain codes.
pub fn words_in_row(row: Str) -> List<Text> {
  play(row.trim_prefix("> ").replace("<", "[").replace(">", "]").replace(`{hero}`, "mmm")).words
}

pub fn row_width(row: Str) -> Int {
  words_in_row(row).join(" ").char_list().sum(letter_width)
    + if row.starts_with(">") { choice_indent } else { 0 }
}

pub fn most_colors_open(source: Str) -> Int {
  var open = 0, most = 0
  for tag in source.split('<').list()[1..] {
    open = if tag.starts_with("/") { max(open - 1, 0) } else { open + 1 }
    most = max(most, open)
  }

  most
}

pub fn choices_in(text: Str) -> List<List<Text>> {
  text.lines().filter(row => row.starts_with(">")).map(words_in_row)
}

pub fn without_comments(script: Str) -> Text {
  script.lines().filter(line => not line.starts_with("//")).join("\n")
}

// What the game comes to, in order. Colors are left out, since each box closes and reopens them.
pub fn symbols_in(script: Str) -> List<Text> {
  text = without_comments("\n{script}\n").replace("<red>", "").replace("</red>", "")
  play(text.replace("\n>", "\n*")).symbols.map(symbol => symbol.0)
}

// The words on each line of each box, leaving out the lines and boxes that show nothing.
pub fn shape_of(text: Str) -> List<List<List<Text>>> {
  var shape = List<List<List<Text>>>()
  for box in text.replace("[page]", "[box]").split_text("[box]") {
    rows = box.replace("[br]", "\n").lines().map(words_in_row).filter(row => not row.is_empty())
    if not rows.is_empty() { shape.push(rows) }
  }

  shape
}
