import ../project { sample }
import ./box_table { read_boxes }
import ./helpers { advice_in, fit_as_sample, listed_in, ruler_of }
import ./report { Fitted, fit_script }
import ./rewrites { rewrites_in }

const soup = "The soup is hot and the bed is made."

fn saying_soup(headings: [Str]) -> Text {
  headings.map(heading => "{heading}\n{soup}").join("\n\n")
}

// The name of a message's box, and its lines with a slash between them.
fn laid_out(fitted: Fitted) -> Text {
  lines = fitted.boxes.flat_map(box => box.contents.rows())
  "{fitted.kind.name}: {lines.map(line => line.map(word => word.written()).join(" ")).join(" / ")}"
}

const two_rows = "sign = 64 x 3 for @sign_*\nportrait=100x2 for Marta|Elder *"

const seven = saying_soup([
  "@sign_01 Marta", "@a Marta", "@b Elder Osk", "@c marta", "@d Marta's cat", "@old_sign_01", "",
])

test "the first row that matches takes a message, and the rest get the main box" {
  (third_row, cat) = each(
    ("", "main"),
    ("thought = 120 x 3 for Pip", "main"),
    ("thought = 120 x 3 for *", "thought"),
  )
  messages = fit_as_sample(seven, boxes: "{two_rows}\n{third_row}").messages
  expect messages.map(it => it.kind.name)
    == ["sign", "portrait", "portrait", cat, cat, "main", "main"]
  expect messages.all(it => it.boxes.size == 1 and it.boxes[0].fits and it.problems == [])
}

test "each message is laid out at its own size" {
  portrait = "portrait: The soup is hot and / the bed is made."
  expect fit_as_sample(seven, boxes: two_rows).messages.map(laid_out)
    == ["sign: The soup is / hot and the / bed is made.", portrait, portrait]
      + List.filled(4, "main: {soup}")
}

test "a row's choices have its own indent, or else the main box's" {
  source = "@s Hilde\nStay here?\n> Yes\n> Not tonight, thank you"
  expect fit_as_sample(source, boxes: "shop = 100 x 3, indent 4 for Hilde").messages[0].problems
    == []

  table = "shop = 100 x 3 for Hilde"
  expect fit_as_sample(source, boxes: table).messages[0].problems
    == [:wide_choice("Not tonight, thank you", 4)]
  ruler = ruler_of(sample.widths, sample.placeholders)
  main = Frame { ..sample.frame, choice_indent: 4 }
  expect fit_script(source, main, ruler, table: read_boxes(table)).messages[0].problems == []
}

fn with_second_row(row: Str) -> Text {
  "sign = 64 x 3 for @sign_*\n{row}\nitem = 100 x 2 for @item_*"
}

test "a bad row could be for any message that no row above it takes" {
  row = each(
    "portrait = 120 by 3 for Marta",
    "portrait = 120 x 13 for Marta",
    "portrait = 120 x 3, max 0 for Marta",
    "portrait = 120 x 3",
    "portrait = 120 x 3 for Marta |",
    "= 120 x 3 for Marta",
  )
  source = saying_soup(["@sign_01", "@item_01", "@a Pip"])
  report = fit_as_sample(source, boxes: with_second_row(row))
  expect report.messages.map(it => it.boxes.map(box => (box.contents.lines.size, box.fits)))
    == [[(3, true)], [(2, false)], [(1, false)]]
  advice =
    "Line 2 of the boxes can't be read, so it could be for this message. Mend it or remove it."
  expect listed_in(report) == ["item_01 Can't measure", "a Can't measure"]
  expect advice_in(report) == List.filled(2, "Can't measure: {advice}")

  mended = fit_as_sample(source, boxes: with_second_row("// {row}"))
  expect mended.messages.all(it => it.boxes[0].fits and it.problems == [])
  expect mended.script() == report.script()
}

test "the first bad row is named, even for a message with no boxes or a word that's too wide" {
  source = "@empty\n@piled\n{"<c>".repeat(101)}\n@wide\n{"W".repeat(21)}"
  report = fit_as_sample(source, boxes: "\nbad\nwide = 160 x 3 for @wide\nworse")
  expect report.messages.map(it => it.problems) == [
    [:bad_box_row(2)],
    [:bad_box_row(2), :piled_colors],
    [:bad_box_row(2), :wide_line("W".repeat(21), 8)],
  ]
  expect rewrites_in(report).all(it => it.problem == "Can't measure")
}

test "the sample's table changes neither its fitted script nor what's listed" {
  report = fit_as_sample(sample.script, boxes: sample.boxes)
  expect report.script() == fit_as_sample(sample.script).script()
  expect rewrites_in(report) == rewrites_in(fit_as_sample(sample.script))
  expect rewrites_in(report).map(row => row.box) == ["main", "main", "main"]
}

test "a message keeps its breaks just when the row that takes it says so, whatever its name" {
  table = "sign = 64 x 3 for @sign_*\nmain = 100 x 2, keep for Marta"
  messages = fit_as_sample(saying_soup(["@sign_01 Marta", "@a Marta", "@b"]), boxes: table).messages
  expect messages.map(it => (it.kind.name, it.kind.keeps_breaks))
    == [("sign", false), ("main", true), ("main", false)]
}
