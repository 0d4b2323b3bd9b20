import ./box_kind { BoxKind, main_box }
import ./helpers { counting_ruler }
import ./layout { Frame }
import ./script { read_script }

const kind = main_box(Frame { width: 32, lines: 2, choice_indent: 0 })

test "the old lines and boxes are kept, and judged as the new ones are" {
  message = read_script("a b\nc[br]d\n[box]\n[page]e?\n> f").messages[0]
  boxes = as_pasted(message, kind, counting_ruler())
  expect boxes.map(box => (box.contents.rows().map(row => row.size), box.fits))
    == [([2, 1, 1], false), ([1, 1], true)]
}

test "the old lines and boxes among the choices are kept too" {
  message = read_script("a?\n> b c\nd\n[box]\n> e\n>").messages[0]
  boxes = as_pasted(message, kind, counting_ruler())
  expect boxes.map(box => (box.contents.rows().map(row => row.size), box.fits))
    == [([1, 2, 1], false), ([1, 0], true)]
}

test "old boxes past the limit don't fit, and none does under a bad row" {
  message = read_script("a[box]b[page]c").messages[0]
  expect as_pasted(message, BoxKind { ..kind, limit: 2 }, counting_ruler()).map(box => box.fits)
    == [true, true, false]
  expect as_pasted(message, BoxKind { ..kind, bad_line: 1 }, counting_ruler()).map(box => box.fits)
    == [false, false, false]
}
