// What the fitted script has to say, byte for byte. Nothing here runs. The writer in output.stet is
// proved to give just this text.
import ./boxes { Line }
import ./fitting { TextBox }
import ./markup { Piece, Token }
import ./notation { spelling }
import ./script { Message }
import ./words { spelled }

pub spec fn message_text(message: Message, boxes: [TextBox]) -> [u8] {
  lines_text(message.comments)
    + heading_text(message)
    + range_list(0, boxes.size).flat_map(at => box_text(boxes[at], at + 1 == boxes.size))
    + if boxes.is_empty() { pasted_text(message) } else { [] }
}

pub spec fn pasted_text(message: Message) -> [u8] {
  lines_text(message.lines) + message.choices.flat_map(choice => pasted_choice(choice))
}

spec fn pasted_choice(text: [u8]) -> [u8] {
  (if text.is_empty() or text[0] == '\n' { ">".bytes } else { "> ".bytes }) + text + ['\n']
}

pub spec fn lines_text(lines: [Text]) -> [u8] { lines.flat_map(line => line.bytes + ['\n']) }

spec fn heading_text(message: Message) -> [u8] {
  heading = message.heading else return []
  ['@']
    + heading.id.bytes
    + (if heading.speaker.is_empty() { [] } else { [' '] + heading.speaker.bytes })
    + ['\n']
}

pub spec fn box_text(box: TextBox, is_last: Bool) -> [u8] {
  rows_text(box, rows_in(box).size)
    + if is_ended_by_page(box) { "[page]\n".bytes } else if is_last { [] } else { "[box]\n".bytes }
}

pub spec fn rows_text(box: TextBox, count: Int) -> [u8] {
  require 0 <= count <= rows_in(box).size

  range_list(0, count)
    .flat_map(at => row_text(tokens_text(row_tokens(box, at)), at >= box.contents.lines.size))
}

pub spec fn rows_in(box: TextBox) -> [Line] { box.contents.lines + box.contents.choices }

pub spec fn is_ended_by_page(box: TextBox) -> Bool {
  box.contents.choices.is_empty()
    and box.contents.lines.last() is some(last)
    and last_page(last).size > 0
}

pub spec fn row_text(text: [u8], is_choice: Bool) -> [u8] {
  if text.is_empty() {
    return if is_choice { ">\n".bytes } else { [] }
  }

  (if is_choice { "> ".bytes } else { escape_for(text) }) + text + ['\n']
}

pub spec fn escape_for(text: [u8]) -> [u8] {
  if marks_line(text) { ['\\'] } else { [] }
}

pub spec fn marks_line(text: [u8]) -> Bool {
  text.starts_with("@") or text.starts_with(">") or text.starts_with("//")
}

pub spec fn row_tokens(box: TextBox, at: Int) -> [Token] {
  require 0 <= at < rows_in(box).size

  (row, is_last) = (rows_in(box)[at], at + 1 == rows_in(box).size)
  piece_tokens(if at == 0 { box.reopened } else { [] })
    + word_tokens(row)
    + piece_tokens(if is_last { box.closed } else { [] })
    + if is_last and is_ended_by_page(box) { [] } else { last_page(row) }
}

pub spec fn piece_tokens(pieces: [Piece]) -> [Token] { pieces.map(piece => Token.piece(piece)) }

// A line's words with a space between each two, but without any page break after the last.
pub spec fn word_tokens(line: Line) -> [Token] {
  last = line.last() else return []
  line[..line.size - 1].flat_map(word => spelled(word) + [Token.space]) + piece_tokens(last.pieces)
}

pub spec fn last_page(line: Line) -> [Token] {
  if line.last() is some(last) and last.ends_page { [Token.page_break] } else { [] }
}

// Each token as it's spelled, with a space to keep a stray backslash off a code.
pub spec fn tokens_text(tokens: [Token]) -> [u8] {
  claim if every token in tokens { token is not :piece(:stray(..)) } {
    result == tokens.flat_map(spelling)
  }

  last = tokens.last() else return []
  earlier = tokens[..tokens.size - 1]
  needs_space = earlier.last() is some(:piece(:stray('\\', _)))
    and last is :piece(:open(_) | :close(_) | :code(_)) | :page_break
  tokens_text(earlier) + (if needs_space { [' '] } else { [] }) + spelling(last)
}
