import ./helpers { counting_ruler, words_in }

const frame = Frame { width: 32, lines: 3, choice_indent: 2 }

fn fits(lines: [Str], choices: [Str]) -> Bool {
  contents = Contents { lines: lines.map(words_in), choices: choices.map(words_in) }
  contents.fits(frame, counting_ruler())
}

test "a line fits up to its last pixel, with the hero's widest name" {
  expect fits([`{hero} ` + "x".repeat(25)], [])
  expect not fits([`{hero} ` + "x".repeat(26)], [])
}

test "a choice loses room to its cursor" {
  expect fits([], ["x".repeat(30)])
  expect not fits([], ["x".repeat(31)])
}

test "choices count as lines" {
  expect fits(["Stay?"], ["Yes", "No"])
  expect not fits(["Well,", "stay?"], ["Yes", "No"])
}

test "text that can't be measured never fits" {
  expect not fits([each("é", `{town}`, "[oops")], [])
}

test "a page break can end a box, but not a question" {
  expect fits(["Stay.[page]"], [])
  expect not fits(["Stay?[page]"], ["Yes"])
}
