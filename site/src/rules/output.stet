// Writes fitted boxes in the script's own notation, so that the result can be fitted again.
import ./boxes { Line }
import ./fitting { TextBox }
import ./markup { Piece, Token }
import ./script { Message, looks_special }
import ./transcript {
  box_text, lines_text, message_text, pasted_text, row_text, row_tokens, rows_text, tokens_text,
  word_tokens,
}
import ./words { spelled }

pub fn write_message(message: Message, boxes: [TextBox]) -> Text {
  claim result == message_text(message, boxes)

  var text = write_lines(message.comments)
  if message.heading is some(heading) {
    text += if heading.speaker.is_empty() {
      "@{heading.id}\n"
    } else {
      "@{heading.id} {heading.speaker}\n"
    }
  }

  for at, box in boxes { text += write_box(box, is_last: at + 1 == boxes.size) }

  // Even old breaks alone are kept, or a heading would take the next message's text for its own.
  if boxes.is_empty() { text += write_as_pasted(message) }
  text
}

fn write_as_pasted(message: Message) -> Text {
  claim result == pasted_text(message)

  var text = write_lines(message.lines)
  for choice in message.choices {
    is_bare = choice.is_empty() or choice.starts_with("\n")
    text += if is_bare { ">{choice}\n" } else { "> {choice}\n" }
  }

  text
}

pub fn write_lines(lines: [Text]) -> Text {
  claim result == lines_text(lines)

  var text = ""
  for line in lines { text += "{line}\n" }
  text
}

fn write_box(box: TextBox, is_last: Bool = false) -> Text {
  claim result == box_text(box, is_last)

  rows = box.contents.rows()

  // A page break ends its box. One that's caught up in a question is left where it was.
  is_page = box.contents.choices.is_empty() and rows.last() is some(last) and ends_page(last)
  var text = ""
  for at, row in rows {
    invariant text == rows_text(box, at)

    is_last_row = at + 1 == rows.size
    var tokens = if at == 0 { as_tokens(box.reopened) } else { List<Token>() }
    tokens.append(line_tokens(row))

    // The colors are closed before any page break that follows the last word.
    if is_last_row { tokens.append(as_tokens(box.closed)) }
    if ends_page(row) and not (is_last_row and is_page) { tokens.push(:page_break) }
    prove tokens == row_tokens(box, at)
    text += write_row(write_tokens(tokens), is_choice: at >= box.contents.lines.size)
  }

  if is_page { text += "[page]\n" } else if not is_last { text += "[box]\n" }

  text
}

fn ends_page(line: Line) -> Bool { line.last() is some(last) and last.ends_page }

fn as_tokens(pieces: [Piece]) -> List<Token> { pieces.map(piece => Token.piece(piece)) }

// This leaves out any page break after the last word.
fn line_tokens(line: Line) -> List<Token> {
  claim result == word_tokens(line)

  var tokens = List<Token>()
  for at, word in line {
    invariant tokens
      == if at == line.size {
        word_tokens(line)
      } else {
        line[..at].flat_map(it => spelled(it) + [Token.space])
      }

    tokens.append(as_tokens(word.pieces))
    if at + 1 < line.size {
      if word.ends_page { tokens.push(:page_break) }
      tokens.push(:space)
    }
  }

  tokens
}

fn write_row(text: Str, is_choice: Bool = false) -> Text {
  claim result == row_text(text, is_choice)

  if is_choice {
    return if text.is_empty() { ">\n" } else { "> {text}\n" }
  }

  if text.is_empty() { return "" }
  if looks_special(text) { "\\{text}\n" } else { "{text}\n" }
}

fn write_tokens(tokens: [Token]) -> Text {
  claim result == tokens_text(tokens)

  var text = ""
  for at, token in tokens {
    // A stray backslash would turn a code that's been moved up against it into letters.
    if at > 0 and tokens[at - 1] is :piece(:stray('\\', _)) and is_code(token) { text += " " }
    text += token.written()
  }

  text
}

fn is_code(token: Token) -> Bool {
  token is :piece(:open(_) | :close(_) | :code(_)) | :page_break
}
