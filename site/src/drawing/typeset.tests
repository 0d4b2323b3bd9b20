import ../rules/box_kind { main_box }
import ../rules/fitting { fit }
import ../rules/helpers { ruler_of, words_in }

const frame = Frame { width: 100, lines: 3, choice_indent: 8 }

fn second_box() -> List<Row> {
  ruler = ruler_of("i 2\nm 8\n? 6\nspace 3", "hero = i | mm")
  boxes = fit(words_in(`<red>i[page]i</red> {hero}?`), [words_in("mé")], main_box(frame), ruler)
  typeset(boxes[1], frame, ruler, ruler.widest)
}

test "letters are placed by the table's widths, and a choice is indented" {
  rows = second_box()
  expect rows.map(row => (row.text(), row.end, row.is_choice))
    == [("i mm?", 27, false), ("mé", 24, true)]
  expect rows.map(row => row.letters.map(letter => letter.x)) == [[0, 2, 5, 13, 21], [8, 16]]
}

test "a color that's carried over is drawn, up to its end" {
  drawn = layers(second_box())
  expect drawn.map(layer => layer.ink) == [ink_of([Color { tag: "red" }]), ink_of([])]
  expect drawn[0].path == glyph_of('i').path(0, 3, 2)
}

test "placeholders and unknown letters are underlined" {
  expect underlines(second_box(), :placeholder) == "M5 11.5h15"
  expect underlines(second_box(), :unknown) == "M16 24.5h7"
}
