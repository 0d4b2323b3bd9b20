// The script's notation: {placeholders}, <colors>…</colors>, [control codes] and breaks.
import ./notation {
  begins_name_code, begins_with, between, has_no_brackets, is_name, is_whole, reads_as, spelling,
  spells,
}

// <gold> has no value, and <color=gold> has one. A color is closed by its tag alone.
pub data Color { tag: Text, value: Text? = none }

pub type Piece =
  | letter(Char)
  | placeholder(name: Text)
  | open(Color)
  | close(tag: Text)
  | code(Text)
  // This sign should have begun a code, and is kept just as it was written. A backslash that begins
  // a name code, such as \ni[3], notes that whole code, whose other pieces follow it as usual.
  | stray(sign: Char, name_code: Text?)

// An old line break or box break is removed, unless the message's row says `keep`. A page break
// always stays.
pub type Token = piece(Piece) | space | line_break | box_break | page_break

// The text after a token.
data Scanned { token: Token, rest: Str }

pub fn Piece.is_visible(self) -> Bool {
  claim result == (self is not :open(_) | :close(_) | :code(_))

  self is :letter(_) | :placeholder(_) | :stray(..)
}

// Whether this is a code such as [wait 30], at which the game holds the text for a moment.
pub fn Piece.is_wait(self) -> Bool {
  :code(code) = self else return false
  name = code.lower_ascii()
  name.starts_with("wait") or name.starts_with("pause")
}

pub fn tokens_of(text: Str) -> List<Token> {
  // Every byte of the text belongs to one token, and a whole code is read as just that code.
  claim reads_as(text, text.size, result)

  var tokens = List<Token>(), rest = text
  while scan(rest) is some(scanned) {
    invariant rest.size <= text.size and rest == text.bytes[text.size - rest.size..]
    invariant reads_as(text, text.size - rest.size, tokens)

    tokens.push(scanned.token)
    rest = scanned.rest
  }

  tokens
}

fn scan(text: Str) -> Scanned? {
  claim (result is none) == text.is_empty()
  claim if result is some(scanned) {
    text.ends_with(scanned.rest) and begins_with(text, scanned.token, text.size - scanned.rest.size)
  }

  var rest = text
  first = try rest.next_char()
  prove text == "{first}".bytes + rest.bytes
  if first == '\\' and name_code_size(text) is some(size) {
    return Scanned { token: :piece(:stray(first, text[..size])), rest }
  }

  scan_code(first, rest) else Scanned { token: plain_token(first), rest }
}

const name_letters = ascii_set_where(c => c is 'a'..='z' | 'A'..='Z')
const digits = ascii_set("0123456789")

// Games write names as \n[1] or \ni[3], whose start mustn't be dropped as an old break.
fn name_code_size(text: [u8]) -> Size? {
  claim (result is not none) == begins_name_code(text)
  claim if result is some(size) { text.find(']') == size - 1 }

  if not text.starts_with(`\n`) { return none }
  open = text.skip(2, name_letters)
  if text.get(open) != '[' { return none }
  end = text.skip(open + 1, digits)
  if end > open + 1 and text.get(end) == ']' { end + 1 } else { none }
}

table plain_token(letter: Char) -> Token {
  '\n'                           => :line_break
  ' ' or '\t' or '\r' or '\u{c}' => :space
  '{' or '[' or '<' or '\\'      => :piece(:stray(letter, none))
  else                           => :piece(:letter(letter))
}

fn scan_code(first: Char, rest: Str) -> Scanned? {
  spec text = "{first}".bytes + rest.bytes
  claim if result is some(scanned) {
    scanned.rest.size < rest.size
      and rest.ends_with(scanned.rest)
      and is_whole(scanned.token)
      and spells(text[..text.size - scanned.rest.size], scanned.token)
  }

  claim every meant: Token {
    every length in 1..=text.size {
      if first is '{' | '[' | '<' | '\\' and is_whole(meant) and spells(text[..length], meant) {
        result is some(scanned)
          and scanned.token == meant
          and scanned.rest.size == text.size - length
      }
    }
  }

  match first {
    '\\' => scan_escape(rest)
    '{' => {
      (name, after) = try enclosed(rest, '}')
      Scanned { token: :piece(:placeholder(name)), rest: after }
    }
    '[' => {
      (code, after) = try enclosed(rest, ']')
      Scanned { token: bracket_token(code), rest: after }
    }
    '<' => {
      (tag, after) = try enclosed(rest, '>')
      Scanned { token: try angle_token(tag), rest: after }
    }
    else => none
  }
}

fn scan_escape(text: Str) -> Scanned? {
  var rest = text
  sign = try rest.next_char()
  if sign == 'n' { return Scanned { token: :line_break, rest } }
  if sign is not '{' | '[' | '<' | '\\' | '>' | '@' | '/' { return none }
  Scanned { token: :piece(:letter(sign)), rest }
}

const code_ends = ascii_set("\{}[]<>\n")

// A code ends on its own line and holds no other, so a missing bracket can't swallow any text.
fn enclosed(text: Str, closer: Ascii) -> (Str, Str)? {
  proved require closer is '}' | ']' | '>'
  claim if result is some((inside, after)) {
    inside.size > 0 and has_no_brackets(inside) and text == inside.bytes + [closer] + after.bytes
  }

  claim every end in 1..text.size {
    if has_no_brackets(text.bytes[..end]) and text[end] == closer {
      result is some((inside, _)) and inside.size == end
    }
  }

  end = try text.bytes.find_in(code_ends)
  if text[end] != closer or end == 0 { return none }
  (text[..end], text[end + 1..])
}

fn bracket_token(code: Str) -> Token {
  proved require code.size > 0 and has_no_brackets(code)
  claim is_whole(result) and spells(between('[', code, ']'), result)
  claim every meant: Token {
    if is_whole(meant) and spells(between('[', code, ']'), meant) { result == meant }
  }

  match code.lower_ascii() {
    "br" => :line_break
    "box" => :box_break
    "page" => :page_break
    else => :piece(:code(code))
  }
}

fn angle_token(inside: Str) -> Token? {
  proved require has_no_brackets(inside)
  claim if result is some(token) { is_whole(token) and spells(between('<', inside, '>'), token) }
  claim every meant: Token {
    if is_whole(meant) and spells(between('<', inside, '>'), meant) { result == meant }
  }

  if inside.lower_ascii() is "br" | "br/" | "br /" { return :line_break }
  if inside.strip_prefix("/") is some(tag) {
    return if is_tag(tag) { :piece(:close(tag)) } else { none }
  }

  (tag, value) = inside.cut('=')
  prove every color: Color {
    if is_whole(:piece(:open(color)))
        and spelling(:piece(:open(color))) == between('<', inside, '>') {
      tag == color.tag and value == color.value
    }
  } by {
    prove not color.tag.bytes.has('=')
    prove inside == between('<', inside, '>')[1..inside.size + 1]
    if color.value is some(meant) {
      prove inside == color.tag.bytes + ['='] + meant.bytes
      cut_join(color.tag, '=', meant)
    } else {
      prove inside == color.tag
      cut_join(color.tag, '=', [])
    }
  }

  if not is_tag(tag) { return none }
  :piece(:open(Color { tag, value }))
}

const tag_letters = ascii_set_where(c => c is 'a'..='z' | 'A'..='Z' | '0'..='9' | '_' | '-' | '#')

fn is_tag(text: Str) -> Bool {
  claim result == is_name(text)

  not text.is_empty() and text.bytes.all(c => tag_letters.has(c))
}

// The piece as a script spells it.
pub fn Piece.written(self) -> Text {
  claim result == spelling(:piece(self))

  match self {
    :letter(letter) if letter is '{' | '[' | '<' | '\\' => "\\{letter}"
    :letter(letter) | :stray(letter, _) => "{letter}"
    :placeholder(name) => "\{{name}}"
    :open(color) => if color.value is some(value) {
      "<{color.tag}={value}>"
    } else {
      "<{color.tag}>"
    }
    :close(tag) => "</{tag}>"
    :code(code) => "[{code}]"
  }
}

pub fn Token.written(self) -> Text {
  claim result == spelling(self)

  match self {
    :piece(piece) => piece.written()
    :space => " "
    :line_break => "\n"
    :box_break => "[box]"
    :page_break => "[page]"
  }
}
