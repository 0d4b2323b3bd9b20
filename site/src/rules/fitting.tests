import ./box_kind { main_box }
import ./helpers { counting_ruler, words_in }

const frame = Frame { width: 32, lines: 3, choice_indent: 2 }

fn fitted(text: Str, choices: [Str] = []) -> List<TextBox> {
  fit(words_in(text), choices.map(words_in), main_box(frame), counting_ruler())
}

fn rows_of(box: TextBox) -> List<Text> {
  box.contents.rows().map(row => row.map(word => word.written()).join(" "))
}

expect fitted("") == []

test "a question moves to the next box to be with its choices" {
  boxes = fitted("Welcome, friend. Will you stay the night?", choices: ["Yes", "No"])
  expect boxes.map(rows_of) == [["Welcome, friend."], ["Will you stay the night?", "Yes", "No"]]
  expect boxes.all(box => box.fits)
}

test "a question that's too long stays with its choices, in a box that doesn't fit" {
  boxes = fitted("Hello. If it's no trouble, will you stay the night?", choices: ["Yes", "No"])
  expect boxes.map(box => (box.contents.rows().size, box.fits)) == [(1, true), (4, false)]
}

test "choices need no question" {
  expect fitted("", choices: ["Buy", "Sell"]).map(rows_of) == [["Buy", "Sell"]]
}

test "a color is closed and reopened around each box that it crosses" {
  boxes = fitted("a <red>b[page]c[page]d</red> e")
  red = [Piece.open(Color { tag: "red" })]
  expect boxes.map(box => box.reopened) == [[], red, red]
  expect boxes.map(box => box.closed) == [[:close("red")], [:close("red")], []]
}
