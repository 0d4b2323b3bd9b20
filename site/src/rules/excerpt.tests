import ./script { read_script }

const source = "One.\n\n// Note\n@two\nTwo?\n> Yes\n@three\nThree.\n"

fn second() -> Excerpt { Excerpt.of(source, read_script(source).messages[1]) }

test "only the message's own lines are replaced" {
  expect second().text() == "@two\nTwo?\n> Yes"
  expect second().replaced_in(source, "@two\n2.\n\n")
    == "One.\n\n// Note\n@two\n2.\n@three\nThree.\n"
}

test "nothing is replaced if the message has moved or changed" {
  newer = each("\n" + source, source.replace("Two", "Too"), "")
  expect second().replaced_in(newer, "2.") is none
}
