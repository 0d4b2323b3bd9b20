// Which kind of box a message gets.
import ./box_table { BoxRow, BoxTable }
import ./layout { Frame, Limit }
import ./script { Message }

pub data BoxKind {
  name: Text,
  frame: Frame,
  limit: Limit? = none,
  keeps_breaks: Bool = false,
  // The line of the row that it comes from, since names may repeat.
  row_line: Size? = none,
  // The line of the first bad row, if that might have been meant for this message.
  bad_line: Size? = none,
}

pub fn main_box(frame: Frame) -> BoxKind { BoxKind { name: "main", frame } }

// Whether a message may have this many boxes.
pub fn BoxKind.allows(self, boxes: Int) -> Bool {
  claim result == not (@limit is some(most) and boxes > most)

  boxes <= (@limit else return true)
}

pub fn kind_for(message: Message, main: Frame, table: BoxTable) -> BoxKind {
  claim is_kind_for(result, message, main, table)

  bad_line = table.mistakes.first()?.line
  row = table.rows.first_where(it => it.patterns.any(pattern => pattern.matches(message)))
    else return BoxKind { ..main_box(main), bad_line }
  indent = row.indent else main.choice_indent
  BoxKind {
    name: row.name,
    frame: Frame { width: row.width, lines: row.lines, choice_indent: indent },
    limit: row.limit,
    keeps_breaks: row.keeps_breaks,
    row_line: row.line,
    bad_line: if bad_line is some(line) and line < row.line { line } else { none },
  }
}

// The first row that matches takes the message. If none does, it gets the main box. A bad row
// could be for any message that no row above it takes.
pub spec fn is_kind_for(kind: BoxKind, message: Message, main: Frame, table: BoxTable) -> Bool {
  opaque
  first_bad = table.mistakes.first()?.line
  if table.rows.find_where(row => is_for(row, message)) is some(at) {
    row = table.rows[at]
    kind.name == row.name
      and kind.limit == row.limit
      and kind.keeps_breaks == row.keeps_breaks
      and kind.row_line == row.line
      and kind.frame.width == row.width
      and kind.frame.lines == row.lines
      and kind.frame.choice_indent == (row.indent else main.choice_indent)
      and kind.bad_line == if (first_bad else row.line) < row.line { first_bad } else { none }
  } else {
    kind.name == "main"
      and kind.limit is none
      and not kind.keeps_breaks
      and kind.row_line is none
      and kind.frame == main
      and kind.bad_line == first_bad
  }
}

spec fn is_for(row: BoxRow, message: Message) -> Bool {
  any pattern in row.patterns { pattern.matches(message) }
}
