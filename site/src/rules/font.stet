// The table of letter widths. A width includes the gap that follows its letter.
import unicode
import ./table_rows { Mistake, rows_of }

pub type Width = Int where 0 <= it <= 255
pub data Font { widths: Map<Char, Width> = Map() }
pub data FontTable { font: Font, mistakes: List<Mistake> }

// A letter with no width is laid out as one tile. A box that has one is never marked as fitting.
pub const guessed_width = 8

pub fn Font.has(self, letter: Char) -> Bool { @widths.has(letter) }

pub fn Font.width_of(self, letter: Char) -> Width {
  claim if @has(letter) { @widths.get(letter) == result }

  @widths.get(letter) else guessed_width
}

// How wide the game draws some text.
pub spec fn Font.span(self, text: [Char]) -> Int { text.sum(letter => Int(@width_of(letter))) }

pub fn Font.measure(self, text: [Char]) -> Int {
  claim result == @span(text)

  text.sum(letter => Int(@width_of(letter)))
}

// Reads rows such as "ABC 6", "i = 2", "m,8" and "space 3". A row that can't be read is left out.
pub fn read_font(table: Str) -> FontTable {
  var font = Font {}, mistakes = List<Mistake>()
  for row in rows_of(table) {
    (letters, width) = read_row(row.text) else {
      message = "Write the letters, a space, and a width from 0 to 255, as in “ABC 6”."
      mistakes.push(Mistake { line: row.number, message })
      continue
    }

    for letter in letters {
      earlier = font.widths.get(letter) else width
      font.widths[letter] = max(earlier, width)
      if earlier != width {
        message = "“{name_of(letter)}” was already {earlier} px wide. The greater width is used."
        mistakes.push(Mistake { line: row.number, message })
      }
    }
  }

  FontTable { font, mistakes }
}

fn read_row(row: Str) -> (List<Char>, Width)? {
  (letters, digits) = match row.words().list()[..] {
    [cells, _] if is_separator(cells[cells.size - 1]) and has_number_cell(cells) => return none
    [letters, digits] | [letters, "=", digits] => (letters, digits)
    [cells] => try split_cells(cells)
    else => return none
  }

  (letters_named(letters), try Width.of(try digits.parse_digits(10)))
}

// Splits "A=6" or "A,6" at its last sign, since the letter may be such a sign itself.
fn split_cells(cells: Str) -> (Str, Str)? {
  at = try cells.bytes.find_last_where(is_separator)
  if at == 0 or has_number_cell(cells[..at]) { return none }
  (cells[..at], cells[at + 1..])
}

fn is_separator(byte: u8) -> Bool { byte is '=' | ',' }

// In "A,6,1", nobody can tell which number is the width.
fn has_number_cell(cells: Str) -> Bool {
  for at in 2..cells.size {
    if is_separator(cells[at - 1]) and cells[at].is_digit() { return true }
  }

  false
}

fn letters_named(name: Str) -> List<Char> {
  if letter_named(name) is some(letter) { [letter] } else { name.char_list() }
}

// Reads "space", or a code point such as "U+00A0".
pub fn letter_named(name: Str) -> Char? {
  if name == "space" { return ' ' }
  number = try (try name.strip_prefix("U+")).parse_digits(16)
  Char.of(try u32.of(number))
}

// How a table names a letter. One that can't be seen goes by its code point.
pub fn name_of(letter: Char) -> Text {
  if letter == ' ' { return "space" }
  is_visible = unicode.is_word_char(letter) or unicode.is_punctuation_or_symbol(letter)
  if is_visible and unicode.char_width(letter) > 0 { return "{letter}" }
  "U+{Int(letter).hex(4).upper_ascii()}"
}
