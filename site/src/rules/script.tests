fn outline(source: Str) -> List<(Text, List<Text>, List<Text>)> {
  read_script(source).messages.map(message => (message.title(), message.lines, message.choices))
}

expect outline("") == []

test "a message has a heading, text and choices" {
  script = read_script("// Act one\r\n@inn_1\tOld Marta\r\nA room?\r\n > Yes\r\n>No\r\n\r\n// End")
  expect script.last_comments == ["// End"]
  expect script.messages == [
    Message {
      first_line: 2,
      last_line: 5,
      comments: ["// Act one"],
      heading: Heading { id: "inn_1", speaker: "Old Marta" },
      lines: ["A room?"],
      choices: ["Yes", "No"],
    },
  ]
}

test "a blank line, a heading or the end of the choices begins a new message" {
  expect outline("a\nb\n\nc\n@x\n\nd\n> e\nf") == [
    ("line 1", ["a", "b"], []),
    ("line 4", ["c"], []),
    ("x", ["d"], ["e"]),
    ("line 9", ["f"], []),
  ]
}

test "choices stay with their question across blank lines and comments" {
  expect outline("Stay?\n\n// Costs 10\n> Yes\n\n> No") == [("line 1", ["Stay?"], ["Yes", "No"])]
}
