import ./markup { tokens_of }

fn split(text: Str) -> List<Text> {
  words_of(tokens_of(text)).map(word => word.written() + if word.ends_page { "¶" } else { "" })
}

expect split("  Well,\nwell.[br]What[box]now?  ") == ["Well,", "well.", "What", "now?"]
expect split(" \n[box]") == []

test "codes inside a word don't split it" {
  expect split(`un<red>be</red>[wait 5]lievable {hero}'s`)
    == ["un<red>be</red>[wait 5]lievable", `{hero}'s`]
}

test "a code that stands alone joins the word that it belongs with" {
  expect split("Oh. [wait 9] [face sad] Why?") == ["Oh.[wait 9]", "[face sad]Why?"]
  expect split("a <red> b </red>c") == ["a", "<red>b</red>", "c"]
  expect split("[face sad]\nBye. [end]") == ["[face sad]Bye.[end]"]
}

test "every page break is kept, even around an empty page" {
  expect split("One. [sound]\n[page]\nTwo.") == ["One.[sound]¶", "Two."]
  expect split("[page]a[page][page]") == ["¶", "a¶", "¶"]
}

fn gaps(text: Str) -> List<Gap> { words_of(tokens_of(text)).map(word => word.gap_before) }

test "a word notes the strongest break before it, however that's written" {
  expect gaps("a b\nc[BR]d<br/>e\\nf [box] gh")
    == [:space, :space, :line, :line, :line, :line, :box]
  expect gaps("a\n\n b\n[box]\nc[box][br]d e") == [:space, :line, :box, :box, :space]
}

test "a break is noted on whichever side of a lone code it falls, but not for codes alone" {
  expect gaps("a\n[wait 5] b [face]\nc[box][face]\nd") == [:space, :line, :line, :box]
  expect gaps("a\nb[page][box][end]") == [:space, :line, :space]
}
