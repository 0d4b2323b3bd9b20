import ./helpers { counting_ruler }
import ./script { read_script }

test "the old lines and boxes are kept, and judged as the new ones are" {
  message = read_script("a b\nc[br]d\n[box]\n[page]e?\n> f").messages[0]
  boxes = as_pasted(message, Frame { width: 32, lines: 2, choice_indent: 0 }, counting_ruler())
  expect boxes.map(box => (box.contents.rows().map(row => row.size), box.fits))
    == [([2, 1, 1], false), ([1, 1], true)]
}
