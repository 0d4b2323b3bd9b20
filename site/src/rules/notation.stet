// What the script's notation means, for the claims on both its reader and its writer.
import ./markup { Piece, Token }

// How a token is written.
pub spec fn spelling(token: Token) -> [u8] {
  match token {
    :piece(:letter(letter)) => if is_sign(letter) { "\\{letter}".bytes } else { "{letter}".bytes }
    :piece(:stray(sign, _)) => "{sign}".bytes
    :piece(:placeholder(name)) => between('{', name, '}')
    :piece(:open(color)) => between(
      '<',
      if color.value is some(value) {
        color.tag.bytes + ['='] + value.bytes
      } else {
        color.tag.bytes
      },
      '>',
    )
    :piece(:close(tag)) => between('<', ['/'] + tag.bytes, '>')
    :piece(:code(code)) => between('[', code, ']')
    :space => " ".bytes
    :line_break => "\n".bytes
    :box_break => "[box]".bytes
    :page_break => "[page]".bytes
  }
}

pub spec fn piece_in(token: Token) -> [Piece] {
  if token is :piece(piece) { [piece] } else { [] }
}

pub spec fn between(opener: u8, inside: [u8], closer: u8) -> [u8] { [opener] + inside + [closer] }

spec fn is_sign(letter: Char) -> Bool { letter is '{' | '[' | '<' | '\\' }

// Whether the text is one of the ways to write the token. Only spaces, breaks and the letters that
// could mark a line have more than one.
pub spec fn spells(text: [u8], token: Token) -> Bool {
  text == spelling(token) or match token {
    :piece(:letter(letter)) => letter is '>' | '@' | '/' and text == "\\{letter}"
    :space => text == "\t" or text == "\r" or text == "\u{c}"
    :line_break => text == `\n`
      or is_named(text, '[', "br", ']')
      or is_named(text, '<', "br", '>')
      or is_named(text, '<', "br/", '>')
      or is_named(text, '<', "br /", '>')
    :box_break => is_named(text, '[', "box", ']')
    :page_break => is_named(text, '[', "page", ']')
    else => false
  }
}

pub spec fn is_named(text: [u8], opener: u8, name: Str, closer: u8) -> Bool {
  text.size >= 2
    and text[0] == opener
    and text[text.size - 1] == closer
    and lowered(text[1..text.size - 1]) == name
}

pub spec fn lowered(text: [u8]) -> [u8] { text.map(byte => byte.lower_ascii()) }

// Whether the token is one that the notation has, and so can be told from any other.
pub spec fn is_whole(token: Token) -> Bool {
  :piece(piece) = token else return true
  match piece {
    :letter(letter) => letter is not ' ' | '\t' | '\r' | '\u{c}' | '\n'
    :stray(..) => false
    :placeholder(name) => name.size > 0 and has_no_brackets(name)
    :open(color) => is_name(color.tag)
      and if color.value is some(value) {
        has_no_brackets(value)
      } else {
        lowered(color.tag) != "br"
      }
    :close(tag) => is_name(tag)
    :code(code) => code.size > 0
      and has_no_brackets(code)
      and lowered(code) != "br"
      and lowered(code) != "box"
      and lowered(code) != "page"
  }
}

pub spec fn has_no_brackets(text: [u8]) -> Bool {
  every byte in text { byte is not '{' | '}' | '[' | ']' | '<' | '>' | '\n' }
}

pub spec fn is_name(text: [u8]) -> Bool {
  text.size > 0
    and every byte in text { byte is 'a'..='z' | 'A'..='Z' | '0'..='9' | '_' | '-' | '#' }
}

// The text begins with the token, in `size` bytes. A whole code there is never read as anything
// else, and the start of a name code is never taken for a break, but notes that code.
pub spec fn begins_with(text: [u8], token: Token, size: Int) -> Bool {
  0 < size <= text.size
    and spells(text[..size], token)
    and (is_whole(token) or token is :piece(:stray(..)))
    and if begins_name_code(text) {
      token is :piece(:stray(_, some(code)))
        and text.starts_with(code)
        and text.find(']') == code.size - 1
    } else {
      token is not :piece(:stray(_, some(_))) and every meant: Token {
        every length in 1..=text.size {
          if is_whole(meant) and spells(text[..length], meant) { token == meant and size == length }
        }
      }
    }
}

// Whether the text begins with \n, then any letters, and then digits in square brackets.
pub spec fn begins_name_code(text: [u8]) -> Bool {
  text.starts_with(`\n`) and any open in 2..text.size {
    text[open] == '['
      and (every at in 2..open { text[at] is 'a'..='z' | 'A'..='Z' })
      and any end in open + 2..text.size {
        text[end] == ']' and every at in open + 1..end { text[at] is '0'..='9' }
      }
  }
}

// The text up to `end` is just these tokens, one after another, with nothing left out.
pub spec fn reads_as(text: [u8], end: Int, tokens: [Token]) -> Bool {
  last = tokens.last() else return end == 0
  end <= text.size and any start in 0..end {
    reads_as(text, start, tokens[..tokens.size - 1])
      and begins_with(text[start..], last, end - start)
  }
}

// Whole tokens that are written one after another can only be read as those tokens. The first may
// have a backslash before it, to keep it from marking its line.
pub proof fn reads_back(meant: [Token], escape: [u8], text: [u8], tokens: [Token]) {
  require is_written_as(meant, escape, text) and reads_as(text, text.size, tokens)
  claim tokens == meant

  reads_back_up_to(meant, escape, text, text.size, tokens)
  if tokens.size < meant.size {
    prove meant.flat_map(spelling)
      == tokens.flat_map(spelling)
        + spelling(meant[tokens.size])
        + meant[tokens.size + 1..].flat_map(spelling)
  }
}

pub spec fn is_written_as(meant: [Token], escape: [u8], text: [u8]) -> Bool {
  (every token in meant { is_whole(token) })
    and text == escape + meant.flat_map(spelling)
    and (escape.is_empty() or (meant.size > 0 and spells(escape + spelling(meant[0]), meant[0])))
}

proof fn reads_back_up_to(meant: [Token], escape: [u8], text: [u8], end: Int, tokens: [Token]) {
  require is_written_as(meant, escape, text) and reads_as(text, end, tokens)
  claim tokens.is_prefix_of(meant)
  claim tokens.is_empty() or end == escape.size + tokens.flat_map(spelling).size
  decreases tokens.size

  last = tokens.last() else return
  earlier = tokens[..tokens.size - 1]
  prove every start in 0..end {
    if reads_as(text, start, earlier) and begins_with(text[start..], last, end - start) {
      tokens.is_prefix_of(meant) and end == escape.size + tokens.flat_map(spelling).size
    }
  } by {
    reads_back_up_to(meant, escape, text, start, earlier)
    prove meant.flat_map(spelling)
      == earlier.flat_map(spelling) + meant[earlier.size..].flat_map(spelling)
    prove earlier.size < meant.size
    next = meant[earlier.size]
    head = if earlier.is_empty() { escape + spelling(next) } else { spelling(next) }
    prove text[start..] == head + meant[earlier.size + 1..].flat_map(spelling)
    prove head.size > 0 and spells(text[start..][..head.size], next)
    prove last == next and end == start + head.size
  }
}
