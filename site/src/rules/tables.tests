// The proofs begin from the two tables as they were read. This goes from their text to a box's
// mark, and tries every value that the text allows.
import ./helpers { ruler_of }
import ./layout { Frame }
import ./report { fit_script }

table Letter | text: Str | label: Str {
  narrow     | "i"       | "i"
  wide       | "m"       | "U+006D"
  accented   | "é"       | "é"
  equals     | "="       | "="
}

table Separator | text: Str {
  space         | " "
  tab           | "\t"
  equals        | "="
  spaced        | " = "
  comma         | ","
}

type Pixels = Int where 0 <= it <= 30
type Room = Int where 32 <= it <= 70
type Count = Int where 1 <= it <= 3
type Letters = List<Letter> where 1 <= it.size <= 3
type Value = listed(Letters) | typed(Count, Letters)
type Row = List<Value> where 1 <= it.size <= 2
type Rows = List<Row> where 1 <= it.size <= 2
data WidthRow { letter: Letter, separator: Separator, width: Pixels }

fn Value.text(self) -> Text {
  match self {
    :listed(letters) => letters.map(letter => "{letter.text}").join("")
    :typed(count, letters) => "up to {count} of {letters.map(letter => "{letter.text}").join(" ")}"
  }
}

// All that the game could draw for it.
fn Value.spellings(self) -> List<List<Letter>> {
  match self {
    :listed(letters) => [letters.list()]
    :typed(count, letters) => {
      var all: List<List<Letter>> = [[]]
      for _ in 0..count {
        all += all.flat_map(start => letters.map(letter => start + [letter]))
      }

      all
    }
  }
}

// This is none if a letter has no width.
fn width_in(table: [WidthRow], letters: [Letter]) -> Int? {
  var total = 0
  for letter in letters {
    total += try table.filter(row => row.letter == letter).map(row => row.width).max()
  }

  total
}

test "a box is marked as fitting just when every value in the pasted tables fits" (
  widths: List<WidthRow>,
  rows: Rows,
  room: Room,
) {
  ruler = ruler_of(
    widths.map(row => "{row.letter.label}{row.separator.text}{row.width}").join("\r\n"),
    rows.map(row => "hero = {row.map(value => value.text()).join(" | ")}").join("\n// Note\n"),
  )
  report = fit_script(`{hero}`, Frame { width: room, lines: 1, choice_indent: 0 }, ruler)
  spellings = rows.flat_map(row => row.flat_map(value => value.spellings()))
  holds = spellings.all(letters => width_in(widths, letters) is some(width) and width <= room)
  expect report.messages[0].boxes.map(box => box.fits) == [holds]
}
