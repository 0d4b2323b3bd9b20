// The proofs begin from the two tables as they were read. This goes from their text to a box's
// mark, and tries every value that the text allows.
import ../project { sample }
import ./font { FontTable, read_font }
import ./helpers { advice_in, marks_in, ruler_of }
import ./layout { Frame }
import ./placeholders { PlaceholderTable, read_placeholders }
import ./report { Report, fit_script }
import ./rewrites { rewrites_in }

table Letter | text: Str | label: Str {
  narrow     | "i"       | "i"
  wide       | "m"       | "U+006D"
  accented   | "é"       | "é"
  equals     | "="       | "="
}

table Separator | text: Str {
  space         | " "
  tab           | "\t"
  equals        | "="
  spaced        | " = "
  comma         | ","
}

type Pixels = Int where 0 <= it <= 30
type Room = Int where 32 <= it <= 70
type Count = Int where 1 <= it <= 3
type Letters = List<Letter> where 1 <= it.size <= 3
type Value = listed(Letters) | typed(Count, Letters)
type Row = List<Value> where 1 <= it.size <= 2
type Rows = List<Row> where 1 <= it.size <= 2
data WidthRow { letter: Letter, separator: Separator, width: Pixels }

fn Value.text(self) -> Text {
  match self {
    :listed(letters) => letters.map(letter => "{letter.text}").join("")
    :typed(count, letters) => "up to {count} of {letters.map(letter => "{letter.text}").join(" ")}"
  }
}

// All that the game could draw for it.
fn Value.spellings(self) -> List<List<Letter>> {
  match self {
    :listed(letters) => [letters.list()]
    :typed(count, letters) => {
      var all: List<List<Letter>> = [[]]
      for _ in 0..count {
        all += all.flat_map(start => letters.map(letter => start + [letter]))
      }

      all
    }
  }
}

// This is none if a letter has no width.
fn width_in(table: [WidthRow], letters: [Letter]) -> Int? {
  var total = 0
  for letter in letters {
    total += try table.filter(row => row.letter == letter).map(row => row.width).max()
  }

  total
}

test "a box is marked as fitting just when every value in the pasted tables fits" (
  widths: List<WidthRow>,
  rows: Rows,
  room: Room,
) {
  ruler = ruler_of(
    widths.map(row => "{row.letter.label}{row.separator.text}{row.width}").join("\r\n"),
    rows.map(row => "hero = {row.map(value => value.text()).join(" | ")}").join("\n// Note\n"),
  )
  report = fit_script(`{hero}`, Frame { width: room, lines: 1, choice_indent: 0 }, ruler)
  spellings = rows.flat_map(row => row.flat_map(value => value.spellings()))
  holds = spellings.all(letters => width_in(widths, letters) is some(width) and width <= room)
  expect report.messages[0].boxes.map(box => box.fits) == [holds]
}

// People and their programs stray from the notation. Such a row may be refused, but it may never be
// read as less than it plainly means.
table Span | first: Char | last: Char {
  capitals | 'A'         | 'Z'
  small    | 'a'         | 'z'
  digits   | '0'         | '9'
  accented | 'à'         | 'ö'
  kana     | 'ぁ'        | 'ん'
}

table Link | text: Str {
  hyphen   | "-"
  hyphens  | "--"
  en_dash  | "–"
  em_dash  | "—"
  minus    | "−"
  tilde    | "~"
  wave     | "〜"
  dots     | ".."
  ellipsis | "…"
  to       | " to "
  through  | " through "
}

data Range { span: Span, link: Link, has_space_before: Bool, has_space_after: Bool }
type Ranges = List<Range> where 1 <= it.size <= 3

fn Range.text(self) -> Text {
  (before, after) = (" ".repeat(Int(@has_space_before)), " ".repeat(Int(@has_space_after)))
  "{@span.first}{before}{@link.text}{after}{@span.last}"
}

test "however a range is written, it's read in full or its row is reported" (ranges: Ranges) {
  texts = ranges.map(range => range.text())
  PlaceholderTable { placeholders, mistakes, .. } =
    read_placeholders("hero = up to 6 of {texts.join(each(" ", ", "))}")
  if placeholders.get("hero") is some(rules) {
    for range in ranges {
      for code in u32(range.span.first)..=u32(range.span.last) {
        expect rules[0].letters().any(letter => u32(letter) == code)
      }
    }
  } else {
    expect mistakes.size == 1
    expect ranges.any(range => range.text() != "{range.span.first}-{range.span.last}")
  }
}

test "a row with more cells than a letter and its width is reported" (
  row: WidthRow,
  other: Pixels,
) {
  separator = row.separator.text
  more = each("{other}", " {other}", "W{separator}{other}")
  FontTable { font, mistakes } =
    read_font("{row.letter.label}{separator}{row.width}{separator}{more}")
  expect font.widths.is_empty() and mistakes.size == 1
}

fn fit_with_second_row(row: Str) -> Report {
  ruler = ruler_of(sample.widths, "hero = Ren\n{row}\nitem = Potion")
  fit_script("Hello, \{hero}!\n\nYou found \{item}!\n\nGood night.", sample.frame, ruler)
}

test "a row with no name keeps every placeholder from being measured" {
  report = fit_with_second_row(each("hero: up to 6 of A-Z", "| Alexander", "= Alexander"))
  expect marks_in(report) == [false, false, true]
  advice = "Line 2 of the placeholders has no name before an “=”, so it could be for any of them. Mend it or remove it."
  expect rewrites_in(report).map(row => row.line) == [1, 3]
  expect advice_in(report) == List.filled(2, "Can't measure: {advice}")
}

test "a comment spoils no placeholder, and a bad row with a name spoils only its own" {
  expect marks_in(fit_with_second_row("// hero: up to 6 of A-Z")) == [true, true, true]
  expect marks_in(fit_with_second_row("hero = up to 6 of A to Z")) == [false, true, true]
}

type Meaning = nothing | read | unread_hero | unread_item | unread_anyone

table AnyRow | text: Str        | meaning: Meaning {
  blank      | " \t"            | :nothing
  comment    | " // hero: Alex" | :nothing
  hero       | `{hero} = Alex`  | :read
  other      | "pet = Rex"      | :read
  bad_hero   | "hero = up to 6" | :unread_hero
  bad_item   | "item ="         | :unread_item
  colon      | "hero: Alex"     | :unread_anyone
  cells      | "hero\tAlex"     | :unread_anyone
  wide_sign  | "hero ＝ Alex"   | :unread_anyone
  lone_name  | "hero"           | :unread_anyone
  run_on     | "| Alex"         | :unread_anyone
  no_name    | " = Alex"        | :unread_anyone
  braces     | `{} = Alex`      | :unread_anyone
}

type AnyRows = List<AnyRow> where it.size <= 4

test "whatever rows a table has, a placeholder fits just when none of its values may be unread" (
  rows: AnyRows,
) {
  table = "hero = Ren\n{rows.map(row => "{row.text}\n").join("")}item = Potion"
  source = "Hi, \{hero}.[page]Hi.\n\nTake?\n> \{item}"
  report = fit_script(source, sample.frame, ruler_of(sample.widths, table))
  expect marks_in(report) == [
    rows.all(row => row.meaning is not :unread_hero | :unread_anyone),
    true,
    rows.all(row => row.meaning is not :unread_item | :unread_anyone),
  ]

  first = rows.find_where(row => row.meaning is :unread_anyone) else return
  for rewrite in rewrites_in(report) {
    expect rewrite.problem == "Can't measure"
    expect rewrite.advice.starts_with("Line {first + 2} of the placeholders")
  }
}
