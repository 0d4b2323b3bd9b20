// The table of what each placeholder may stand for, as in "hero = Ren | up to 6 of A-Z a-z".
import unicode
import ./font { Font, letter_named }
import ./table_rows { Mistake, rows_of }

pub type Length = Int where 1 <= it <= 255
pub type Letters = List<Char> where it.size > 0

// A value from the game's own lists, or one that the player types or earns.
pub type Allowed = exactly(List<Char>) | up_to(length: Length, letters: Letters)

pub type Rules = List<Allowed> where it.size > 0
pub type Placeholders = Map<Text, Rules>

pub data PlaceholderTable {
  placeholders: Placeholders,
  // The line of the first row that has no name before an "=". It could be for any placeholder.
  nameless_row: Size?,
  mistakes: List<Mistake>,
}

pub spec fn Allowed.permits(self, value: [Char]) -> Bool {
  match self {
    :exactly(text) => value == text
    :up_to(length, letters) => value.size <= length
      and every letter in value { letters.has(letter) }
  }
}

// The widest value is often not the longest: "Mom" is wider than "Lilli".
pub fn Allowed.widest(self, font: Font) -> List<Char> {
  claim @permits(result)
  claim every value: List<Char> {
    if @permits(value) { font.span(value) <= font.span(result) }
  }

  match self {
    :exactly(text) => text
    :up_to(length, letters) => {
      widest = letters.max_by(letter => font.width_of(letter)) else panic("there's always a letter")
      List.filled(length, widest)
    }
  }
}

// Every letter that such a value could have in it.
pub fn Allowed.letters(self) -> [Char] {
  match self {
    :exactly(text) => text
    :up_to(_, letters) => letters
  }
}

// Whether the font has every letter that such a value could have.
pub fn Allowed.is_in(self, font: Font) -> Bool {
  claim result == every value: List<Char> {
    if @permits(value) {
      every letter in value { font.widths.has(letter) }
    }
  }

  prove if self is :up_to(_, letters) {
    every letter in letters { @permits([letter]) }
  }

  @letters().all(letter => font.has(letter))
}

// A name that's on several rows is allowed the values from all of them. One with a row that can't
// be read is left out altogether, since the missing value might have been its widest.
pub fn read_placeholders(table: Str) -> PlaceholderTable {
  var values = Map<Text, Rules>(), spoiled = Set<Text>(), mistakes = List<Mistake>()
  var nameless_row: Size? = none
  for row in rows_of(table) {
    (name, after) = split_row(row.text)
    if not name.is_empty() and after is some(list) and read_values(list) is some(allowed) {
      if edit values.get(name) is some(rules) {
        rules.append(allowed)
      } else {
        values[name] = allowed
      }
    } else {
      if nameless_row is none and (name.is_empty() or after is none) { nameless_row = row.number }
      spoiled.add(name)
      mistakes.push(Mistake { line: row.number, message: advice })
    }
  }

  values.retain((name, _) => not spoiled.has(name))
  PlaceholderTable { placeholders: values, nameless_row, mistakes }
}

fn split_row(row: Str) -> (Str, Str?) {
  (before, after) = row.cut('=')
  (before.trim().trim_prefix("\{").trim_suffix("}"), after)
}

const advice = "Write a name and its values in plain letters, as in “item = Potion | Ether” or “gold = up to 5 of 0-9”. A range takes one plain hyphen and no spaces."

fn read_values(list: Str) -> Rules? {
  var allowed = List<Allowed>()
  for value in list.split('|') { allowed.push(try read_value(value.trim())) }
  Rules.of(allowed)
}

fn read_value(value: Str) -> Allowed? {
  // Another placeholder inside a value would be measured by its name, and not by what it stands
  // for.
  if value.is_empty() or value.has('{') { return none }
  lowered = value.lower_ascii()
  words = lowered.words().list()
  ["up", "to", count, ..] = words[..] else return :exactly(value.char_list())
  if words.get(3) != "of" {
    return if count[0].is_digit() { none } else { :exactly(value.char_list()) }
  }

  var ranges = List<Range>()
  for group in value.words().list()[4..] { ranges.append(try read_ranges(group)) }
  if has_miswritten_range(ranges) { return none }
  var letters = List<Char>()
  for range in ranges {
    for code in u32(range.first)..=u32(range.last) { letters.push(try Char.of(code)) }
  }

  :up_to(try Length.of(try count.parse_digits(10)), try Letters.of(letters))
}

// A letter by itself is both the first and the last of its range.
data Range { first: Char, last: Char }

// Spelled out, as in "A to Z" or "any letter", these would be taken for their own few letters.
const describing_words = """
  to through any all letter letters capitals digit digits number numbers character characters
  """.words()
  .list()

// Reads a letter's name, or letters and ranges such as "A-Za-z!?".
fn read_ranges(group: Str) -> List<Range>? {
  if letter_named(group) is some(letter) { return [Range { first: letter, last: letter }] }
  if group.contains("U+") or describing_words.has(group.lower_ascii()) { return none }
  var ranges = List<Range>(), at = 0
  signs = group.char_list()
  while at < signs.size {
    if signs[at..] is [first, '-', last, ..] {
      if first > last { return none }
      ranges.push(Range { first, last })
      at += 3
    } else {
      ranges.push(Range { first: signs[at], last: signs[at] })
      at += 1
    }
  }

  ranges
}

// Whether two letters of a kind are linked by other means, as in "A–Z", "A - Z" or "0..9". Taken
// for single letters, they would leave out all those between them, and so perhaps the widest.
fn has_miswritten_range(ranges: [Range]) -> Bool {
  var start: Char? = none, link = ""
  for range in ranges {
    if is_link(range.first) {
      link.push_char(range.first)
      continue
    }

    letter = range.first
    is_single = letter == range.last and unicode.is_word_char(letter)
    if is_single and link is not "" | "." and start is some(first) {
      if first < letter and unicode.category(first) == unicode.category(letter) { return true }
    }

    (start, link) = (if is_single { letter } else { none }, "")
  }

  false
}

fn is_link(sign: Char) -> Bool {
  sign is '-' | '‐'..='―' | '−' | '~' | '〜' | '～' | '.' | '…'
}
