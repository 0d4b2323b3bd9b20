// The table of letter widths. A width includes the gap that follows its letter.
import unicode
import ./table_rows { Mistake, rows_of }

pub type Width = Int where 0 <= it <= 255
pub data Font { widths: Map<Char, Width> = Map() }

// A letter with no width is laid out as one tile. A box that has one is never marked as fitting.
pub const guessed_width = 8

pub fn Font.has(self, letter: Char) -> Bool { @widths.has(letter) }

pub fn Font.width_of(self, letter: Char) -> Width {
  claim if @has(letter) { @widths.get(letter) == result }

  @widths.get(letter) else guessed_width
}

// How wide the game draws some text.
pub spec fn Font.span(self, text: [Char]) -> Int { text.sum(letter => Int(@width_of(letter))) }

pub fn Font.measure(self, text: [Char]) -> Int {
  claim result == @span(text)

  text.sum(letter => Int(@width_of(letter)))
}

// Reads rows such as "ABC 6", "i = 2", "m,8" and "space 3". A row that can't be read is left out.
pub fn read_font(table: Str) -> (Font, List<Mistake>) {
  var font = Font {}, mistakes = List<Mistake>()
  for row in rows_of(table) {
    (letters, width) = read_row(row.text) else {
      message = "Write the letters, a space, and a width from 0 to 255, as in “ABC 6”."
      mistakes.push(Mistake { line: row.number, message })
      continue
    }

    for letter in letters {
      earlier = font.widths.get(letter) else width
      font.widths[letter] = max(earlier, width)
      if earlier != width {
        message = "“{name_of(letter)}” was already {earlier} px wide. The greater width is used."
        mistakes.push(Mistake { line: row.number, message })
      }
    }
  }

  (font, mistakes)
}

fn read_row(row: Str) -> (List<Char>, Width)? {
  (letters, digits) = match row.words().list()[..] {
    [letters, digits] | [letters, "=", digits] => (letters, digits)
    [cells] => try split_cells(cells)
    else => return none
  }

  (letters_named(letters), try Width.of(try digits.parse_digits(10)))
}

// Splits "A=6" or "A,6" at its last sign, since the letter may be such a sign itself.
fn split_cells(cells: Str) -> (Str, Str)? {
  at = try cells.bytes.find_last_where(byte => byte is '=' | ',')
  if at == 0 { return none }
  (cells[..at], cells[at + 1..])
}

fn letters_named(name: Str) -> List<Char> {
  if name == "space" { return [' '] }
  if code_point(name) is some(letter) { return [letter] }
  name.char_list()
}

fn code_point(name: Str) -> Char? {
  number = try (try name.strip_prefix("U+")).parse_digits(16)
  Char.of(try u32.of(number))
}

// How a table names a letter. One that can't be seen goes by its code point.
pub fn name_of(letter: Char) -> Text {
  if letter == ' ' { return "space" }
  is_visible = unicode.is_word_char(letter) or unicode.is_punctuation_or_symbol(letter)
  if is_visible and unicode.char_width(letter) > 0 { return "{letter}" }
  "U+{Int(letter).hex(4).upper_ascii()}"
}
