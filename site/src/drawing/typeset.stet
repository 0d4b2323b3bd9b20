// Puts each letter of a box where the game would, in pixels from the corner of its text.
import ../rules/boxes { spaced }
import ../rules/colors { colors_after, follow }
import ../rules/fitting { TextBox }
import ../rules/layout { Frame }
import ../rules/markup { Color, Piece }
import ../rules/ruler { Ruler, Values, unknown_value }
import ./glyphs { glyph_of }
import ./ink { Ink, ink_of }

pub const line_height = 13

// This leaves room for an accent over a capital.
const capital_top = 3

// Where a letter came from, which decides how it's underlined.
pub type Source = script | placeholder | unknown

pub data Letter { sign: Char, x: Int, width: Int, ink: Ink, source: Source }

// A row's `end` includes any indent.
pub data Row { letters: List<Letter>, end: Int, is_choice: Bool }

// All that's drawn in one ink, as an SVG path.
pub data Layer { ink: Ink, path: Text }

pub fn Row.text(self) -> Text { @letters.map(letter => "{letter.sign}").join("") }

// Like the game, this starts each box with no color but those that the box reopens.
pub fn typeset(box: TextBox, frame: Frame, ruler: Ruler, values: Values) -> List<Row> {
  var rows = List<Row>(), open = colors_after([], box.reopened)
  for at, line in box.contents.rows() {
    is_choice = at >= box.contents.lines.size
    var row = Row { letters: [], end: if is_choice { frame.choice_indent } else { 0 }, is_choice }
    for piece in spaced(line) {
      follow(edit open, piece)
      for sign in signs_of(piece, values) {
        width = ruler.font.width_of(sign)
        row.letters.push(Letter {
          sign,
          x: row.end,
          width,
          ink: ink_of(open),
          source: source_of(piece, ruler),
        })

        row.end += width
      }
    }

    rows.push(row)
  }

  rows
}

fn signs_of(piece: Piece, values: Values) -> List<Char> {
  match piece {
    :letter(sign) | :stray(sign, _) => [sign]
    :placeholder(name) => values.get(name) else unknown_value
    :open(_) | :close(_) | :code(_) => []
  }
}

fn source_of(piece: Piece, ruler: Ruler) -> Source {
  if not ruler.knows(piece) { return :unknown }
  if piece is :placeholder(_) { :placeholder } else { :script }
}

// The rows as they look when only some of their letters have been typed out.
pub fn first_letters(rows: [Row], count: Size) -> List<Row> {
  var typed = List<Row>(), left = count
  for row in rows {
    letters = row.letters.first_items(left).list()
    left -= letters.size
    typed.push(Row { ..row, letters })
  }

  typed
}

pub fn layers(rows: [Row]) -> List<Layer> {
  var paths = Map<Ink, Text>()
  for at, row in rows {
    for letter in row.letters {
      path = glyph_of(letter.sign).path(letter.x, at * line_height + capital_top, letter.width)
      paths.get_or_insert(letter.ink, "") += path
    }
  }

  paths.map((ink, path) => Layer { ink, path })
}

// An SVG path of the lines under the letters that came from one source.
pub fn underlines(rows: [Row], source: Source) -> Text {
  var path = ""
  for at, row in rows {
    for run in row.letters.chunks_by(letter => letter.source) {
      if run[0].source != source { continue }
      path += "M{run[0].x} {at * line_height + 11}.5h{run.sum(letter => letter.width) - 1}"
    }
  }

  path
}
