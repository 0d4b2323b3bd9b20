import ../project { sample }
import ./script { read_script }

fn summary(row: BoxRow) -> (Text, Int, Int, Int?, Int?, List<Text>) {
  indent = row.indent.map(it => Int(it))
  limit = row.limit.map(it => Int(it))
  (row.name, Int(row.width), Int(row.lines), indent, limit, row.patterns.map(it => it.written))
}

fn only_row(table: Str) -> BoxRow {
  boxes = read_boxes(table)
  expect boxes.rows.size == 1 and boxes.mistakes == []
  boxes.rows[0]
}

test "rows keep their lines, past blank lines and comments, and a name may repeat" {
  boxes = read_boxes("// Note\na = 32 x 1 for Pip\n\nwrong\na = 1920 x 12 for Osk")
  expect boxes.rows.map(row => (Int(row.line), row.name)) == [(2, "a"), (5, "a")]
  expect boxes.mistakes.map(it => Int(it.line)) == [4]
}

test "a name or a pattern can have a row's own words and signs in it" {
  expect summary(only_row("box for max, x = 64 x 3 for Max for hire | Osk, max | a=b | for"))
    == ("box for max, x", 64, 3, none, none, ["Max for hire", "Osk, max", "a=b", "for"])
}

test "keep is only a setting where it stands alone after a comma" {
  row = only_row("keep = 64 x 3 for keep | @keep | Osk, keeper | Osk, keep out")
  expect not row.keeps_breaks and row.patterns.size == 4
  expect only_row("sign=120x4,indent 4,keep for @sign_*").keeps_breaks
}

table Gap | text: Str {
  tight   | ""
  space   | " "
  wide    | " \t "
}

test "every row of the right form is read as it was written, however it's spaced" (
  width: FrameWidth,
  lines: LineCount,
  indent: Indent?,
  limit: Limit?,
  keeps_breaks: Bool,
  before: Gap,
  after: Gap,
) {
  var text = "big sign={width}x{lines}"
  if indent is some(pixels) { text += ",indent {pixels}" }
  if limit is some(most) { text += ",max {most}" }
  if keeps_breaks { text += ",keep" }
  text += " for Elder *|@sign_*"
  for sign in ["=", ",", "|"] { text = text.replace(sign, "{before.text}{sign}{after.text}") }
  row = only_row(text.replace_first("x", "{before.text}x{after.text}"))
  expect (row.name, row.width, row.lines) == ("big sign", width, lines)
  expect row.indent == indent and row.limit == limit and row.keeps_breaks == keeps_breaks
  expect row.patterns.map(it => it.written) == ["Elder *", "@sign_*"]
}

test "each number can be at either end of its range" {
  expect summary(only_row("a = 32 x 1, indent 0, max 1 for b")) == ("a", 32, 1, 0, 1, ["b"])
  expect summary(only_row("a = 1920 x 12, indent 255, max 99 for b"))
    == ("a", 1920, 12, 255, 99, ["b"])
}

test "a row of any other form is bad" {
  row = each(
    "= 120 x 3 for Marta",
    "120 x 3 for Marta",
    "a = for Marta",
    "a = 120 for Marta",
    "a = 120 by 3 for Marta",
    "a = 120 X 3 for Marta",
    "a = 120 x 3 x 2 for Marta",
    "a = 120px x 3 for Marta",
    "a = +120 x 3 for Marta",
    "a = 1 20 x 3 for Marta",
    "a = 31 x 3 for Marta",
    "a = 1921 x 3 for Marta",
    "a = 99999999999999999999 x 3 for Marta",
    "a = 120 x 0 for Marta",
    "a = 120 x 13 for Marta",
    "a = 120 x 3, indent -1 for Marta",
    "a = 120 x 3, indent 256 for Marta",
    "a = 120 x 3, indent for Marta",
    "a = 120 x 3, max 0 for Marta",
    "a = 120 x 3, max 100 for Marta",
    "a = 120 x 3, max1 for Marta",
    "a = 120 x 3 max 1 for Marta",
    "a = 120 x 3, max 1, max 2 for Marta",
    "a = 120 x 3, max 1, indent 4 for Marta",
    "a = 120 x 3 for Marta, max 1",
    "a = 120 x 3 for @a,indent 4 | Osk",
    "sign = 120 x 4, keep, max 1 for @sign_*",
    "sign = 120 x 4, keep 2 for @sign_*",
    "sign = 120 x 4 for @sign_*, keep",
    "a = 120 x 3, keep, indent 4 for Marta",
    "a = 120 x 3, indent 4, keep, max 1 for Marta",
    "a = 120 x 3, keep, keep for Marta",
    "a = keep, 120 x 3 for Marta",
    "a = 120 x 3 keep for Marta",
    "a = 120 x 3, Keep for Marta",
    "a = 120 x 3, keepfor Marta",
    "a = 120 x 3, keep for Marta,keep | Osk",
    "a = 120 x 3, for Marta",
    "a = 120 x 3for Marta",
    "a = 120 x 3 forMarta",
    "a = 120 x 3",
    "a = 120 x 3 for",
    "a = 120 x 3 for Marta |",
    "a = 120 x 3 for Marta || Osk",
    "a = 120 x 3 for @",
  )
  boxes = read_boxes("\n{row}")
  expect boxes.rows == [] and boxes.mistakes.map(it => Int(it.line)) == [2]
}

fn matches(pattern: Str, heading: Str) -> Bool {
  only_row("a = 32 x 1 for {pattern}").patterns[0]
    .matches(read_script("{heading}\nHello.").messages[0])
}

test "a pattern is for the speaker or the id, and one that's missing matches nothing" {
  expect matches("Marta", "@a Marta") and not matches("Marta", "@Marta a")
  expect matches("@a", "@a Marta") and not matches("@Marta", "@a Marta")
  expect matches("*", "@ Marta") and not matches("*", "@a") and not matches("*", "")
  expect matches("@*", "@a") and not matches("@*", "@ Marta") and not matches("@*", "")
}

table Sign  | text: Str {
  small     | "a"
  capital   | "A"
  accent    | "é"
  star      | "*"
  question  | "?"
  backslash | "\\"
  bracket   | "["
}

type Signs = List<Sign> where 1 <= it.size <= 5

fn plainly_matches(pattern: [Sign], name: [Sign]) -> Bool {
  first = pattern.first() else return name.is_empty()
  if first is not :star {
    return name.first() == first and plainly_matches(pattern[1..], name[1..])
  }

  plainly_matches(pattern[1..], name) or (name.size > 0 and plainly_matches(pattern, name[1..]))
}

fn spelled(signs: [Sign]) -> Text { signs.map(sign => "{sign.text}").join("") }

test "a pattern matches the whole name, in its case, and only a star is special" (
  pattern: Signs,
  filling: Signs,
) {
  // A name that's drawn by itself seldom matches, so some are made from the pattern.
  name = each(
    filling.list(),
    pattern.flat_map(sign => if sign is :star { filling.list() } else { [sign] }),
    pattern.map(sign => if sign is :question | :small { filling[0] } else { sign }),
    pattern + filling,
  )
  expect matches(spelled(pattern), "@a {spelled(name)}") == plainly_matches(pattern, name)
  expect matches("@{spelled(pattern)}", "@{spelled(name)} a") == plainly_matches(pattern, name)
}

test "the rows in the sample's comments are good ones" {
  boxes = read_boxes(sample.boxes.replace("//   ", ""))
  expect boxes.mistakes == []
  expect boxes.rows.map(row => (row.name, row.keeps_breaks))
    == [("shop", false), ("sign", true), ("popup", false)]
}
