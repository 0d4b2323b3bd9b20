import ./helpers { words_in }

fn open_at_end(text: Str) -> List<Color> { colors_after([], words_in(text)[0].pieces) }

fn written(pieces: [Piece]) -> Text { pieces.map(piece => piece.written()).join("") }

test "colors are reopened outermost first, and closed innermost first" {
  open = open_at_end("<red>a<gold>b</gold><color=blue>c")
  expect written(opening(open)) == "<red><color=blue>"
  expect written(closing(open)) == "</color></red>"
}

expect open_at_end("<color=red>a</color>") == []
expect open_at_end("</red><red>a</gold>") == [Color { tag: "red" }]
