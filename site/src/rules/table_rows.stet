// What the tables that an editor pastes have in common: rows, comments and mistakes.

pub data Row { number: Size, text: Text }
pub data Mistake { line: Size, message: Text }

// The rows that say something, numbered from 1 as an editor numbers them.
pub fn rows_of(table: Str) -> List<Row> {
  var rows = List<Row>()
  for index, line in table.lines() {
    text = line.trim()
    if text.is_empty() or text.starts_with("//") { continue }
    rows.push(Row { number: index + 1, text })
  }

  rows
}

expect rows_of("\u{feff}a 1\r\n\n// note\n b 2 ")
  == [Row { number: 1, text: "a 1" }, Row { number: 4, text: "b 2" }]
