// A message with its old breaks left in, to compare with the fitted one.
import ./boxes { Contents }
import ./fitting { TextBox, carry_colors }
import ./layout { Frame }
import ./markup { tokens_of }
import ./ruler { Ruler }
import ./script { Message }
import ./words { words_of }

pub fn as_pasted(message: Message, frame: Frame, ruler: Ruler) -> List<TextBox> {
  var boxes = List<Contents>()
  for box in tokens_of(message.text()).split_where(token => token is :box_break | :page_break) {
    lines = box.split_where(token => token is :line_break).map(line => words_of(line))
    boxes.push(Contents { lines: lines.filter(line => not line.is_empty()) })
  }

  boxes[boxes.size - 1].choices = message.choices.map(choice => words_of(tokens_of(choice)))
  carry_colors(boxes.filter(box => not box.rows().is_empty()), frame, ruler)
}
