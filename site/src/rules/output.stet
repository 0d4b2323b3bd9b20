// Writes fitted boxes in the script's own notation, so that the result can be fitted again.
import ./boxes { Line }
import ./fitting { TextBox }
import ./markup { Piece }
import ./script { Message, looks_special }
import ./words { Word }

pub fn write_message(message: Message, boxes: [TextBox]) -> Text {
  var lines = copy message.comments
  if message.heading is some(heading) { lines.push("@{heading.id} {heading.speaker}".trim_end()) }
  for at, box in boxes { lines.append(write_box(box, is_last: at + 1 == boxes.size)) }

  // With nothing under it, a heading would take the next message's text for its own.
  if boxes.is_empty() { lines.extend(message.lines) }
  lines.join("\n")
}

fn write_box(box: TextBox, is_last: Bool = false) -> List<Text> {
  contents = box.contents
  has_choices = not contents.choices.is_empty()
  rows = contents.rows()
  var lines = List<Text>()
  for at, row in rows {
    line = if at + 1 == rows.size { ending_with(row, box.closed) } else { row }
    var text = write_line(line, shows_pages: has_choices)
    if at == 0 { text = write_pieces(box.reopened) + text }

    if at >= contents.lines.size {
      lines.push("> {text}".trim_end())
    } else if not text.is_empty() {
      lines.push(if looks_special(text) { "\\{text}" } else { text })
    }
  }

  if contents.pause is :page and not has_choices {
    lines.push("[page]")
  } else if not is_last {
    lines.push("[box]")
  }

  lines
}

// The codes join the last word, so that they come before any page break that follows it.
fn ending_with(take line: Line, codes: [Piece]) -> Line {
  last = line.pop() else Word { pieces: [] }
  line + [Word { ..last, pieces: last.pieces + codes }]
}

// A page break usually ends its box. One that's caught up in a question is left where it was.
fn write_line(line: Line, shows_pages: Bool = false) -> Text {
  line
    .map(word => word.written() + if shows_pages and word.ends_page { "[page]" } else { "" })
    .join(" ")
}

fn write_pieces(pieces: [Piece]) -> Text { pieces.map(piece => piece.written()).join("") }
