fn letter(letter: Char) -> Token { :piece(:letter(letter)) }

fn stray(sign: Char) -> Token { :piece(:stray(sign, none)) }

test "each kind of code is one token, even with a space in it" {
  expect tokens_of(`<gold>{old man}</gold>[wait 30] é`) == [
    :piece(:open(Color { tag: "gold" })),
    :piece(:placeholder("old man")),
    :piece(:close("gold")),
    :piece(:code("wait 30")),
    :space,
    letter('é'),
  ]
  expect tokens_of("<color=#f00>") == [:piece(:open(Color { tag: "color", value: "#f00" }))]
}

test "every spelling of an old break is known" {
  expect tokens_of(each("\n", `\n`, "[br]", "[BR]", "<br>", "<br/>")) == [:line_break]
  expect tokens_of("[box][page]") == [:box_break, :page_break]
}

test "a backslash makes a sign into a letter" {
  expect tokens_of(`\<\[\{\\\>`) == ['<', '[', '{', '\\', '>'].map(letter)
}

test "a code that's never closed is a stray sign, and swallows nothing" {
  expect tokens_of(`{a {b}`) == [stray('{'), letter('a'), :space, :piece(:placeholder("b"))]
  expect tokens_of("[a\n]") == [stray('['), letter('a'), :line_break, letter(']')]
  expect tokens_of("<3 >") == [stray('<'), letter('3'), :space, letter('>')]
  expect tokens_of(`\c`) == [stray('\\'), letter('c')]
}

test "the backslash of a name code notes the whole code" {
  expect tokens_of(`\ni[3][4]`) == [
    :piece(:stray('\\', `\ni[3]`)),
    letter('n'),
    letter('i'),
    :piece(:code("3")),
    :piece(:code("4")),
  ]
}

table Scrap      | text: Str {
  letter         | "é"
  brace          | `{`
  end_brace      | `}`
  bracket        | "["
  end_bracket    | "]"
  angle          | "<"
  end_angle      | ">"
  closing        | "</"
  equals         | "="
  tag            | "red"
  escape         | `\\`
  unknown_escape | `\c`
  space          | " "
}

test "any text, however garbled, is written back just as it was" (scraps: List<Scrap>) {
  text = scraps.map(scrap => "{scrap.text}").join("")
  written = tokens_of(text).map(token => if token is :piece(piece) { piece.written() } else { " " })
  expect written.join("") == text
}
