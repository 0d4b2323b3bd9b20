// A message with its old breaks left in, to compare with the fitted one.
import ./box_kind { BoxKind }
import ./boxes { Contents, Line }
import ./fitting { TextBox, carry_colors }
import ./markup { Token, tokens_of }
import ./report { has_piled_colors }
import ./ruler { Ruler }
import ./script { Message }
import ./words { words_of }

pub fn as_pasted(message: Message, kind: BoxKind, ruler: Ruler) -> List<TextBox> {
  if has_piled_colors(message) { return [] }
  var boxes = List<Contents>()
  for box in tokens_of(message.text()).split_where(token => token is :box_break | :page_break) {
    boxes.push(Contents { lines: old_lines(box) })
  }

  for choice in message.choices {
    for at, part in tokens_of(choice).split_where(token => token is :box_break) {
      if at > 0 { boxes.push(Contents {}) }
      rows = old_lines(part)

      // Even a choice with no words takes a row.
      boxes[boxes.size - 1].choices.append(if at == 0 and rows.is_empty() { [[]] } else { rows })
    }
  }

  carry_colors(boxes.filter(box => not box.rows().is_empty()), kind, ruler)
}

fn old_lines(box: [Token]) -> List<Line> {
  lines = box.split_where(token => token is :line_break).map(line => words_of(line))
  lines.filter(line => not line.is_empty())
}
