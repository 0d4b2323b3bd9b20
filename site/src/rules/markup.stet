// The script's notation: {placeholders}, <colors>…</colors>, [control codes] and breaks.

// <gold> has no value, and <color=gold> has one. A color is closed by its tag alone.
pub data Color { tag: Text, value: Text? = none }

pub type Piece =
  | letter(Char)
  | placeholder(name: Text)
  | open(Color)
  | close(tag: Text)
  | code(Text)
  | stray(sign: Char)  // This sign should have begun a code, and is kept just as it was written.

// An old line break or box break is removed. A page break is one that the writer means to keep.
pub type Token = piece(Piece) | space | line_break | box_break | page_break

// The text after a token.
data Scanned { token: Token, rest: Str }

pub fn Piece.is_visible(self) -> Bool { self is :letter(_) | :placeholder(_) | :stray(_) }

// Whether this is a code such as [wait 30], at which the game holds the text for a moment.
pub fn Piece.is_wait(self) -> Bool {
  :code(code) = self else return false
  name = code.lower_ascii()
  name.starts_with("wait") or name.starts_with("pause")
}

pub fn tokens_of(text: Str) -> List<Token> {
  var tokens = List<Token>(), rest = text
  while rest.next_char() is some(first) {
    if scan_code(first, rest) is some(scanned) {
      tokens.push(scanned.token)
      rest = scanned.rest
    } else {
      tokens.push(plain_token(first))
    }
  }

  tokens
}

table plain_token(letter: Char) -> Token {
  '\n'                      => :line_break
  ' ' or '\t' or '\r'       => :space
  '{' or '[' or '<' or '\\' => :piece(:stray(letter))
  else                      => :piece(:letter(letter))
}

fn scan_code(first: Char, rest: Str) -> Scanned? {
  match first {
    '\\' => scan_escape(rest)
    '{' => {
      (name, after) = try enclosed(rest, '}')
      Scanned { token: :piece(:placeholder(name)), rest: after }
    }
    '[' => {
      (code, after) = try enclosed(rest, ']')
      Scanned { token: bracket_token(code), rest: after }
    }
    '<' => {
      (tag, after) = try enclosed(rest, '>')
      Scanned { token: try angle_token(tag), rest: after }
    }
    else => none
  }
}

fn scan_escape(text: Str) -> Scanned? {
  var rest = text
  sign = try rest.next_char()
  if sign == 'n' { return Scanned { token: :line_break, rest } }
  if sign is not '{' | '[' | '<' | '\\' | '>' | '@' | '/' { return none }
  Scanned { token: :piece(:letter(sign)), rest }
}

const code_ends = ascii_set("\{}[]<>\n")

// A code ends on its own line and holds no other, so a missing bracket can't swallow any text.
fn enclosed(text: Str, closer: Ascii) -> (Str, Str)? {
  end = try text.bytes.find_in(code_ends)
  if text[end] != closer or end == 0 { return none }
  (text[..end], text[end + 1..])
}

fn bracket_token(code: Str) -> Token {
  match code.lower_ascii() {
    "br" => :line_break
    "box" => :box_break
    "page" => :page_break
    else => :piece(:code(code))
  }
}

fn angle_token(inside: Str) -> Token? {
  if inside.lower_ascii() is "br" | "br/" | "br /" { return :line_break }
  if inside.strip_prefix("/") is some(tag) {
    return if is_tag(tag) { :piece(:close(tag)) } else { none }
  }

  (tag, value) = inside.cut('=')
  if not is_tag(tag) { return none }
  :piece(:open(Color { tag, value }))
}

const tag_letters = ascii_set_where(c => c is 'a'..='z' | 'A'..='Z' | '0'..='9' | '_' | '-' | '#')

fn is_tag(text: Str) -> Bool {
  not text.is_empty() and text.bytes.all(c => tag_letters.has(c))
}

// The piece as a script spells it.
pub fn Piece.written(self) -> Text {
  match self {
    :letter(letter) if letter is '{' | '[' | '<' | '\\' => "\\{letter}"
    :letter(letter) | :stray(letter) => "{letter}"
    :placeholder(name) => "\{{name}}"
    :open(color) => if color.value is some(value) {
      "<{color.tag}={value}>"
    } else {
      "<{color.tag}>"
    }
    :close(tag) => "</{tag}>"
    :code(code) => "[{code}]"
  }
}
