// The pixel font of the previews. It only supplies the shapes: where each letter goes is decided by
// the editor's table of widths.
import unicode

// A run of lit pixels in one row. Row 0 is the top of a capital, and row 6 sits on the baseline.
pub data Stroke { x: Int, y: Int, length: Int }
pub data Glyph { width: Int, strokes: List<Stroke> }

const sheet: Str = embed "glyphs.txt"
const glyphs = read_sheet(sheet)

// The sheet has blocks of pictures side by side, and each block's first line names them.
fn read_sheet(text: Str) -> Map<Char, Glyph> {
  var found = Map<Char, Glyph>()
  for block in text.split_text("\n\n") {
    lines = block.lines().map(line => line.words().list())
    for column, name in lines[0] {
      found[name.char_list()[0]] = picture(lines[1..].map(row => row[column]))
    }
  }

  found
}

// Reads rows in which "#" is a lit pixel and "." is a dark one.
pub fn picture(rows: [Str]) -> Glyph {
  var strokes = List<Stroke>()
  for y, row in rows {
    var x = 0
    for run in row.split('.') {
      if not run.is_empty() { strokes.push(Stroke { x, y, length: run.size }) }
      x += run.size + 1
    }
  }

  Glyph { width: rows[0].size, strokes }
}

// A letter that has no picture, and can't be made from one and an accent, is a hollow square.
pub fn glyph_of(letter: Char) -> Glyph {
  if glyphs.get(letter) is some(glyph) { return glyph }
  if unicode.trim("{letter}").is_empty() { return Glyph { width: 0, strokes: [] } }
  accented(letter) else glyphs['□']
}

fn accented(letter: Char) -> Glyph? {
  [plain, mark] = unicode.nfd("{letter}").char_list()[..] else return none
  (base, accent) = (try glyphs.get(plain), try accent_of(mark))
  top = if mark == cedilla { 7 } else if unicode.is_upper(plain) { -3 } else { -1 }
  left = (base.width - accent.width + 1).floor_div(2)
  strokes = base.strokes.filter(stroke => plain != 'i' or stroke.y > 0)
    + accent.strokes.map(stroke => Stroke { ..stroke, x: stroke.x + left, y: stroke.y + top })
  Glyph { width: base.width, strokes }
}

const cedilla = '\u{327}'

fn accent_of(mark: Char) -> Glyph? {
  match mark {
    '\u{300}' => picture(["#.", ".#"])
    '\u{301}' | '\u{327}' => picture([".#", "#."])
    '\u{302}' => picture([".#.", "#.#"])
    '\u{303}' => picture([".#.#", "#.#."])
    '\u{304}' => picture(["...", "###"])
    '\u{308}' => picture(["...", "#.#"])
    else => none
  }
}

// An SVG path for a glyph at some place. One that's wider than its room is squeezed into it.
pub fn Glyph.path(self, x: Int, y: Int, room: Int) -> Text {
  scale = if room <= @width { F64(max(room - 1, 1)) / F64(max(@width, 1)) } else { 1.0 }
  var path = ""
  for stroke in @strokes {
    (left, length) = (F64(x) + F64(stroke.x) * scale, F64(stroke.length) * scale)
    path += "M{short(left)} {y + stroke.y}h{short(length)}v1h-{short(length)}z"
  }

  path
}

fn short(number: F64) -> F64 { (number * 100.0).round() / 100.0 }
