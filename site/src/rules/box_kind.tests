import ../project { sample }
import ./box_table { read_boxes }
import ./helpers { fit_as_sample, ruler_of }
import ./report { Fitted, fit_script }

const soup = "The soup is hot and the bed is made."

fn saying_soup(headings: [Str]) -> Text {
  headings.map(heading => "{heading}\n{soup}").join("\n\n")
}

// The name of a message's box, and its lines with a slash between them.
fn laid_out(fitted: Fitted) -> Text {
  lines = fitted.boxes.flat_map(box => box.contents.rows())
  "{fitted.kind.name}: {lines.map(line => line.map(word => word.written()).join(" ")).join(" / ")}"
}

const two_rows = "sign = 64 x 3 for @sign_*\nportrait=100x2 for Marta|Elder *"

const seven = saying_soup([
  "@sign_01 Marta", "@a Marta", "@b Elder Osk", "@c marta", "@d Marta's cat", "@old_sign_01", "",
])

test "the first row that matches takes a message, and the rest get the main box" {
  (third_row, cat) = each(
    ("", "main"),
    ("thought = 120 x 3 for Pip", "main"),
    ("thought = 120 x 3 for *", "thought"),
  )
  messages = fit_as_sample(seven, boxes: "{two_rows}\n{third_row}").messages
  expect messages.map(it => it.kind.name)
    == ["sign", "portrait", "portrait", cat, cat, "main", "main"]
  expect messages.all(it => it.boxes.size == 1 and it.boxes[0].fits and it.problems == [])
}

test "each message is laid out at its own size" {
  portrait = "portrait: The soup is hot and / the bed is made."
  expect fit_as_sample(seven, boxes: two_rows).messages.map(laid_out)
    == ["sign: The soup is / hot and the / bed is made.", portrait, portrait]
      + List.filled(4, "main: {soup}")
}

test "a row's choices have its own indent, or else the main box's" {
  source = "@s Hilde\nStay here?\n> Yes\n> Not tonight, thank you"
  expect fit_as_sample(source, boxes: "shop = 100 x 3, indent 4 for Hilde").messages[0].problems
    == []

  table = "shop = 100 x 3 for Hilde"
  expect fit_as_sample(source, boxes: table).messages[0].problems
    == [:wide_choice("Not tonight, thank you", 4)]
  ruler = ruler_of(sample.widths, sample.placeholders)
  main = Frame { ..sample.frame, choice_indent: 4 }
  expect fit_script(source, main, ruler, table: read_boxes(table)).messages[0].problems == []
}
