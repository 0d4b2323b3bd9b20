// Which kind of box a message gets.
import ./box_table { BoxRow, BoxTable }
import ./layout { Frame }
import ./script { Message }

// `row_line` is the line of the row that it comes from, since names may repeat.
pub data BoxKind { name: Text, frame: Frame, row_line: Size? = none }

pub fn main_box(frame: Frame) -> BoxKind { BoxKind { name: "main", frame } }

pub fn kind_for(message: Message, main: Frame, table: BoxTable) -> BoxKind {
  claim is_kind_for(result, message, main, table)

  row = table.rows.first_where(it => it.patterns.any(pattern => pattern.matches(message)))
    else return main_box(main)
  indent = row.indent else main.choice_indent
  BoxKind {
    name: row.name,
    frame: Frame { width: row.width, lines: row.lines, choice_indent: indent },
    row_line: row.line,
  }
}

// The first row that matches takes the message. If none does, it gets the main box.
pub spec fn is_kind_for(kind: BoxKind, message: Message, main: Frame, table: BoxTable) -> Bool {
  opaque
  if table.rows.find_where(row => is_for(row, message)) is some(at) {
    row = table.rows[at]
    kind.name == row.name
      and kind.row_line == row.line
      and kind.frame.width == row.width
      and kind.frame.lines == row.lines
      and kind.frame.choice_indent == (row.indent else main.choice_indent)
  } else {
    kind.name == "main" and kind.row_line is none and kind.frame == main
  }
}

spec fn is_for(row: BoxRow, message: Message) -> Bool {
  any pattern in row.patterns { pattern.matches(message) }
}
