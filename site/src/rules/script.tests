fn outline(source: Str) -> List<(Text, List<Text>, List<Text>)> {
  read_script(source).messages.map(message => (message.title(), message.lines, message.choices))
}

expect outline("") == []

test "a message has a heading, text and choices" {
  script = read_script("// Act one\r\n@inn_1\tOld Marta\r\nA room?\r\n > Yes\r\n>No\r\n\r\n// End")
  expect script.last_comments == ["// End"]
  expect script.messages == [
    Message {
      first_line: 2,
      last_line: 5,
      comments: ["// Act one"],
      heading: Heading { id: "inn_1", speaker: "Old Marta" },
      lines: ["A room?"],
      choices: ["Yes", "No"],
    },
  ]
}

test "a blank line or a heading begins a new message" {
  expect outline("a\nb\n\nc\n@x\n\nd\n> e\n\nf") == [
    ("line 1", ["a", "b"], []),
    ("line 4", ["c"], []),
    ("x", ["d"], ["e"]),
    ("line 10", ["f"], []),
  ]
}

test "choices stay with their question across blank lines and comments" {
  expect outline("Stay?\n\n// Costs 10\n> Yes\n\n> No") == [("line 1", ["Stay?"], ["Yes", "No"])]
}

test "the lines under a choice go on with it, even past a comment" {
  expect outline("a\n> b\nc\n// Note\n[d]\n> e\nf\n@x\ng")
    == [("line 1", ["a"], ["b\nc\n[d]", "e\nf"]), ("x", ["g"], [])]
}

test "codes after a blank line stay with the message above only if a choice comes next" {
  expect outline("a\n\n[b]\n\n[c]\n> d\n\n[e]\n// Note\n\n> f")
    == [("line 1", ["a", "[b]", "[c]"], ["d\n[e]", "f"])]
  expect outline("a\n> b\n\n[c]\n@x\n> d")
    == [("line 1", ["a"], ["b"]), ("line 4", ["[c]"], []), ("x", [], ["d"])]

  words = each("d", `{hero}`, "[d] ...", `\[d]`, "[d")
  expect outline("a\n> b\n\n[c]\n{words}\n> e")
    == [("line 1", ["a"], ["b"]), ("line 4", ["[c]", words], ["e"])]
}

// Whether a message has a comment at each place around its lines.
data Commented {
  has_heading: Bool,
  has_choice: Bool,
  above: Bool,
  within: Bool,
  under: Bool,
  after_blank: Bool,
}

test "a comment stays with the message that it touches, or else goes with the next" (
  messages: List<Commented>,
) {
  var source = "", meant = List<List<Text>>(), waiting = List<Text>()
  for at, it in messages {
    lines = [
      (it.above, "// Above {at}"),
      (it.has_heading, "@id"),
      (true, "Stay?"),
      (it.within, "// Within {at}"),
      (true, if it.has_choice { "> Yes" } else { "Please." }),
      (it.under, "// Under {at}"),
    ]
      .filter(line => line.0)
      .map(line => line.1)

    source += "{lines.join("\n")}\n\n"
    meant.push(waiting + lines.filter(line => line.starts_with("//")))
    waiting = if it.after_blank { ["// Apart {at}"] } else { [] }
    for comment in waiting { source += "{comment}\n\n" }
  }

  script = read_script(source)
  expect script.messages.map(message => message.comments) == meant
  expect script.last_comments == waiting
}
