import ./helpers { counting_ruler }

fn refitted(source: Str, lines: Int = 2) -> Text {
  fit_script(source, Frame { width: 32, lines, choice_indent: 2 }, counting_ruler()).script()
}

expect refitted("") == ""

test "old breaks give way to new ones, and a color is carried over" {
  source = """
    // Act one
    @gate Guard
    Halt! The <red>north
    road is closed by
    [box]
    order of the king. So
    is the river</red>, \{hero}.

    Go home.[page]Now.
    // The end
    """
  expect refitted(source) == """
    // Act one
    @gate Guard
    Halt! The <red>north road is closed
    by order of the king.</red>
    [box]
    <red>So is the river</red>, \{hero}.

    Go home.
    [page]
    Now.

    // The end

    """
}

test "a color that's never closed stops at the end of its message" {
  expect refitted("<red>Stay?\n>Yes\n\nBye.") == "<red>Stay?\n> Yes</red>\n\nBye.\n"
}

test "a word that lands at the start of a line isn't mistaken for markup" {
  sign = each("@", ">", "//")
  long = "x".repeat(32)
  expect refitted("{long} {sign}y") == "{long}\n\\{sign}y\n"
}

test "page breaks are all written, even where they make no sense" {
  expect refitted("[page][page]a") == "[page]\n[page]\na\n"
  expect refitted("Stay?[page]\n> Yes[page]") == "Stay?[page]\n> Yes[page]\n"
}

test "a message with no words keeps its place" {
  expect refitted("@a\n[box]\n\nHello.") == "@a\n[box]\n\nHello.\n"
}

test "a color is closed before a page break that ends the last choice" {
  fitted = "<red>Stay?\n> Yes</red>[page]\n"
  expect refitted(each("<red>Stay?\n> Yes\n[page]", "<red>Stay?\n> Yes[page]", fitted)) == fitted
}

test "a form feed is a space, and can't hide the sign that a line begins with" {
  sign = each("@", ">", "//")
  expect refitted("a[page]\u{c}{sign}b\u{c}c") == "a\n[page]\n\\{sign}b c\n"
}

test "a stray backslash doesn't swallow a code that's moved up to it" {
  (source, fitted) = each(
    (`a\ [wait 5] b`, `a\ [wait 5] b`),
    (`<red>a\`, `<red>a\ </red>`),
    ("> a\\\n[page]", `> a\ [page]`),
  )
  expect refitted(source) == "{fitted}\n" and refitted(fitted) == "{fitted}\n"
}
