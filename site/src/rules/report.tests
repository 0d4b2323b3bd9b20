import ./helpers { fit_small, fitted_twice, listed_in, marks_in, text_in }

fn refitted(source: Str) -> Text { fit_small(source).script() }

expect refitted("") == ""

test "old breaks give way to new ones, and a color is carried over" {
  source = """
    // Act one
    @gate Guard
    Halt! The <red>north
    road is closed by
    [box]
    order of the king. So
    is the river</red>, \{hero}.

    Go home.[page]Now.
    // The end
    """
  expect refitted(source) == """
    // Act one
    @gate Guard
    Halt! The <red>north road is closed
    by order of the king.</red>
    [box]
    <red>So is the river</red>, \{hero}.

    Go home.
    [page]
    Now.

    // The end

    """
}

test "a color that's never closed stops at the end of its message" {
  expect refitted("<red>Stay?\n>Yes\n\nBye.") == "<red>Stay?\n> Yes</red>\n\nBye.\n"
}

test "a message is left unfitted just when it has over 100 colors open at once" {
  full = "{"<red>a</red>".repeat(200)}{"<red>".repeat(100)}Stay?"
  fitted = fit_small("{full}\n\n{full}")
  expect fitted.messages.map(it => it.boxes.size) == [1, 1]

  report = fit_small("Hello.\n\n{full}{each("", "\n> ")}<gold>Yes</gold>")
  expect report.messages.map(it => it.boxes.size) == [1, 0]
  expect report.messages[1].problems == [:piled_colors]
}

test "a comment under a message stays with it, and doesn't go to the next" {
  expect refitted("@a\nHello.\n// A pun\n\n@b\nBye.") == "// A pun\n@a\nHello.\n\n@b\nBye.\n"
}

test "a word that lands at the start of a line isn't mistaken for markup" {
  sign = each("@", ">", "//")
  long = "x".repeat(32)
  expect refitted("{long} {sign}y") == "{long}\n\\{sign}y\n"
}

test "a sign that would mark its line is written with a backslash just where it begins one" {
  source = `@a / \@#$%! Get out! /  / @b / \> You slept well.`
  report = fitted_twice(source, "")
  expect text_in(report) == source and report.messages.size == 2
  expect marks_in(report) == [true, true] and listed_in(report) == []
  expect text_in(fitted_twice(`@c / He said / \@ home.`, "")) == "@c / He said @ home."
}

test "page breaks are all written, even where they make no sense" {
  expect refitted("[page][page]a") == "[page]\n[page]\na\n"
  expect refitted("Stay?[page]\n> Yes[page]") == "Stay?[page]\n> Yes[page]\n"
}

test "a message with no words keeps its place" {
  expect refitted("@a\n[box]\n\nHello.") == "@a\n[box]\n\nHello.\n"
}

test "a color is closed before a page break that ends the last choice" {
  fitted = "<red>Stay?\n> Yes</red>[page]\n"
  expect refitted(each("<red>Stay?\n> Yes\n[page]", "<red>Stay?\n> Yes[page]", fitted)) == fitted
}

test "a form feed is a space, and can't hide the sign that a line begins with" {
  sign = each("@", ">", "//")
  expect refitted("a[page]\u{c}{sign}b\u{c}c") == "a\n[page]\n\\{sign}b c\n"
}

test "a stray backslash doesn't swallow a code that's moved up to it" {
  (source, fitted) = each(
    (`a\ [wait 5] b`, `a\ [wait 5] b`),
    (`<red>a\`, `<red>a\ </red>`),
    ("> a\\\n[page]", `> a\ [page]`),
  )
  expect refitted(source) == "{fitted}\n" and refitted(fitted) == "{fitted}\n"
}

table Scrap  | text: Str {
  word       | "no"
  long       | "xxxxxxxxxxxxxxxxxxxxxxxxxxxxxx"
  space      | " "
  tab        | "\t"
  form_feed  | "\u{c}"
  line       | "\n"
  windows    | "\r\n"
  break_code | "[BR]"
  at_sign    | "@"
  arrow      | ">"
  slashes    | "//"
  backslash  | "\\"
  brace      | `{`
  bracket    | "["
  hero       | `{hero}`
  wait       | "[wait 5]"
  red        | "<red>"
  end_red    | "</red>"
  page       | "[page]"
}

// Each message's heading, its number of choices, and its letters, codes and pages without colors.
fn outline(report: Report) -> List<(Text, Int, List<Text>)> {
  report.messages.map(fitted => {
    var marks = List<Text>()
    for word in fitted.boxes.flat_map(box => box.contents.words()) {
      for piece in word.pieces {
        if piece is not :open(_) | :close(_) { marks.push(piece.written()) }
      }

      if word.ends_page { marks.push("[page]") }
    }

    (fitted.message.heading?.id else "none", Int(fitted.message.choices.size), marks)
  })
}

test "however garbled a script is, the fitted one is read as the same messages" (
  scraps: List<Scrap>,
) {
  source = scraps.map(scrap => "{scrap.text}").join("")
  first = fit_small(source)
  second = fit_small(first.script())
  expect outline(second) == outline(first)
  expect second.script() == first.script()
}
