// The table of what each placeholder may stand for, as in "hero = Ren | up to 6 of A-Z a-z".
import ./font { Font }
import ./table_rows { Mistake, rows_of }

pub type Length = Int where 1 <= it <= 255
pub type Letters = List<Char> where it.size > 0

// A value from the game's own lists, or one that the player types or earns.
pub type Allowed = exactly(List<Char>) | up_to(length: Length, letters: Letters)

pub type Rules = List<Allowed> where it.size > 0
pub type Placeholders = Map<Text, Rules>

pub spec fn Allowed.permits(self, value: [Char]) -> Bool {
  match self {
    :exactly(text) => value == text
    :up_to(length, letters) => value.size <= length
      and every letter in value { letters.has(letter) }
  }
}

// The widest value is often not the longest: "Mom" is wider than "Lilli".
pub fn Allowed.widest(self, font: Font) -> List<Char> {
  claim @permits(result)
  claim every value: List<Char> {
    if @permits(value) { font.span(value) <= font.span(result) }
  }

  match self {
    :exactly(text) => text
    :up_to(length, letters) => {
      widest = letters.max_by(letter => font.width_of(letter)) else panic("there's always a letter")
      List.filled(length, widest)
    }
  }
}

// Every letter that such a value could have in it.
pub fn Allowed.letters(self) -> [Char] {
  match self {
    :exactly(text) => text
    :up_to(_, letters) => letters
  }
}

// Whether the font has every letter that such a value could have.
pub fn Allowed.is_in(self, font: Font) -> Bool {
  claim result == every value: List<Char> {
    if @permits(value) {
      every letter in value { font.widths.has(letter) }
    }
  }

  prove if self is :up_to(_, letters) {
    every letter in letters { @permits([letter]) }
  }

  @letters().all(letter => font.has(letter))
}

// A name that's on several rows is allowed the values from all of them. One with a row that can't
// be read is left out altogether, since the missing value might have been its widest.
pub fn read_placeholders(table: Str) -> (Placeholders, List<Mistake>) {
  var values = Map<Text, Rules>(), spoiled = Set<Text>(), mistakes = List<Mistake>()
  for row in rows_of(table) {
    (before, after) = row.text.cut('=')
    name = before.trim().trim_prefix("\{").trim_suffix("}")
    if not name.is_empty() and after is some(list) and read_values(list) is some(allowed) {
      if edit values.get(name) is some(rules) {
        rules.append(allowed)
      } else {
        values[name] = allowed
      }
    } else {
      spoiled.add(name)
      mistakes.push(Mistake { line: row.number, message: advice })
    }
  }

  values.retain((name, _) => not spoiled.has(name))
  (values, mistakes)
}

const advice = "Write a name and its values in plain letters, as in “item = Potion | Ether” or “gold = up to 5 of 0-9”."

fn read_values(list: Str) -> Rules? {
  var allowed = List<Allowed>()
  for value in list.split('|') { allowed.push(try read_value(value.trim())) }
  Rules.of(allowed)
}

fn read_value(value: Str) -> Allowed? {
  // Another placeholder inside a value would be measured by its name, and not by what it stands
  // for.
  if value.is_empty() or value.has('{') { return none }
  ["up", "to", count, ..] =
    value.lower_ascii().words().list()[..] else return :exactly(value.char_list())
  if not count[0].is_digit() { return :exactly(value.char_list()) }

  words = value.words().list()
  if words.get(3) != "of" { return none }
  var letters = List<Char>()
  for group in words[4..] { letters.append(try read_letters(group)) }
  :up_to(try Length.of(try count.parse_digits(10)), try Letters.of(letters))
}

// Reads "space", or letters and ranges such as "A-Za-z!?".
fn read_letters(group: Str) -> List<Char>? {
  if group == "space" { return [' '] }
  var letters = List<Char>(), at = 0
  signs = group.char_list()
  while at < signs.size {
    if signs[at..] is [first, '-', last, ..] {
      if first > last { return none }
      for code in u32(first)..=u32(last) { letters.push(try Char.of(code)) }
      at += 3
    } else {
      letters.push(signs[at])
      at += 1
    }
  }

  letters
}
