// The table of a game's other boxes, as in "item = 100 x 2, indent 4, max 1 for @item_*".
import glob
import ./layout { FrameWidth, Indent, Limit, LineCount }
import ./script { Message }
import ./table_rows { Mistake, Row, rows_of }

// A row with no indent of its own takes the main box's.
pub data BoxRow {
  line: Size,
  name: Text,
  width: FrameWidth,
  lines: LineCount,
  indent: Indent?,
  limit: Limit?,
  keeps_breaks: Bool,
  patterns: List<Pattern>,
}

// `rows` has only the good ones.
pub data BoxTable { rows: List<BoxRow> = [], mistakes: List<Mistake> = [] }

pub type Pattern { pub readonly written: Text, is_for_id: Bool, wildcard: Text }

pub fn Pattern.matches(self, message: Message) -> Bool {
  heading = message.heading else return false
  name = if @is_for_id { heading.id[..] } else { heading.speaker[..] }
  not name.is_empty() and glob.matches_wildcard(@wildcard, name)
}

pub fn read_boxes(table: Str) -> BoxTable {
  var boxes = BoxTable {}
  for row in rows_of(table) {
    if read_row(row) is some(good) {
      boxes.rows.push(good)
    } else {
      boxes.mistakes.push(Mistake { line: row.number, message: advice })
    }
  }

  boxes
}

const advice = "Write a row in this order, as in “item = 100 x 2, indent 4, max 1, keep for @item_* | Marta”. The width is 32 to 1920 and the lines 1 to 12. You can leave out the indent (0 to 255), the max (1 to 99) and keep."

fn read_row(row: Row) -> BoxRow? {
  (name, some(after)) = row.text.cut('=') else return none
  (settings, some(list)) = after.cut_text("for") else return none
  if name.is_blank() or settings == settings.trim_end() or list == list.trim_start() { return none }

  parts = settings.split(',').list()
  (width, some(lines)) = parts[0].cut('x') else return none
  var read = 1, indent: Indent? = none, limit: Limit? = none
  if parts.get(read) is some(part) and number_after("indent", part) is some(number) {
    (indent, read) = (try Indent.of(number), read + 1)
  }

  if parts.get(read) is some(part) and number_after("max", part) is some(number) {
    (limit, read) = (try Limit.of(number), read + 1)
  }

  keeps_breaks = parts.get(read) is some(part) and is_keep(part)
  if read + Int(keeps_breaks) < parts.size { return none }
  var patterns = List<Pattern>()
  for pattern in list.split('|') { patterns.push(try read_pattern(pattern.trim())) }
  BoxRow {
    line: row.number,
    name: name.trim(),
    width: try FrameWidth.of(try width.trim().parse_digits(10)),
    lines: try LineCount.of(try lines.trim().parse_digits(10)),
    indent,
    limit,
    keeps_breaks,
    patterns,
  }
}

fn number_after(keyword: Str, setting: Str) -> Int? {
  [word, digits] = setting.words().list()[..] else return none
  if word == keyword { digits.parse_digits(10) } else { none }
}

fn is_keep(setting: Str) -> Bool { setting.trim() == "keep" }

fn read_pattern(written: Str) -> Pattern? {
  name = written.trim_prefix("@")
  if name.is_empty() or has_late_setting(name) { return none }

  // Only a star is special here, and a speaker may well be called "???".
  wildcard = name.replace("\\", "\\\\").replace("?", "\\?")
  Pattern { written, is_for_id: written.starts_with("@"), wildcard }
}

// Taken for a name, "Marta, max 1" would leave Marta in the main box, with no limit.
fn has_late_setting(pattern: Str) -> Bool { pattern.split(',').list()[1..].any(is_setting) }

fn is_setting(text: Str) -> Bool {
  number_after("indent", text) is not none or number_after("max", text) is not none or is_keep(text)
}
