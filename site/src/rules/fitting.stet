// The whole pipeline for one message, with the rules that it keeps.
import ./box_kind { BoxKind }
import ./boxes { Contents, Line }
import ./colors { closing, colors_after, open_after, opening, read_in_turn }
import ./kept { has_own_breaks, kept_boxes }
import ./layout { Frame, Measured, measure, split_boxes, split_lines }
import ./markup { Color, Piece }
import ./question { leaves_question_whole, question_start }
import ./ruler { Ruler }
import ./words { Word }

// `reopened` goes before the contents, and `closed` goes after them.
pub data TextBox { reopened: List<Piece>, contents: Contents, closed: List<Piece>, fits: Bool }

pub fn fit(words: [Word], choices: [Line], kind: BoxKind, ruler: Ruler) -> List<TextBox> {
  spec all_contents = result.map(box => box.contents)

  // No word or code is lost, split or reordered.
  claim all_contents.flat_map(text_of) == words
  claim all_contents.flat_map(contents => contents.choices) == choices

  // A box that's marked as fitting holds its text, whatever the placeholders stand for.
  claim every box in result {
    if box.fits { box.contents.never_spills(kind.frame, ruler) }
  }

  // And one that holds its text is marked so, unless it can't be measured, parts a question or is
  // past the limit.
  claim every at, box in result { box.fits == earns_mark(box.contents, at, kind, ruler) }

  // The last box has all of the choices, and all of their question.
  claim if not choices.is_empty() { ends_with_question(all_contents, words, choices) }

  // Where the row says so, lines and boxes end just where the writer ended them.
  claim if kind.keeps_breaks { keeps_own_breaks(all_contents, words, choices) }

  // A [page] ends its box, unless it's caught up among a question and its choices.
  claim every box in result {
    ends_at_its_page(box.contents) or not box.contents.choices.is_empty()
  }

  // No color leaks out of a box, and each box begins in the colors that the writer meant.
  claim every at, box in result { keeps_colors(box, all_contents[..at]) }

  // Those on each box, in one piece for callers to pass on.
  claim are_finished(result, kind, ruler)

  carry_colors(lay_out(words, choices, kind, ruler), kind, ruler)
}

// The rules of `fit` that are about each box's mark, page and colors.
pub spec fn are_finished(boxes: [TextBox], kind: BoxKind, ruler: Ruler) -> Bool {
  opaque
  every at, box in boxes {
    box.fits == earns_mark(box.contents, at, kind, ruler)
      and (ends_at_its_page(box.contents) or not box.contents.choices.is_empty())
      and keeps_colors(box, boxes.map(it => it.contents)[..at])
  }
}

// The box at this position holds its text and is within the limit. Nobody knows either while a bad
// row could be for it.
pub spec fn earns_mark(contents: Contents, at: Int, kind: BoxKind, ruler: Ruler) -> Bool {
  contents.deserves_mark(kind.frame, ruler)
    and kind.bad_line is none
    and not (kind.limit is some(most) and at >= most)
}

pub spec fn text_of(contents: Contents) -> [Word] { contents.lines.flat_map(line => line) }

pub spec fn ends_at_its_page(contents: Contents) -> Bool {
  text = text_of(contents)
  text.size > 0
    and (every line in contents.lines { line.size > 0 })
    and (every at in 0..text.size - 1 { not text[at].ends_page })
    and (contents.pause is :page) == text[text.size - 1].ends_page
}

pub spec fn ends_with_question(boxes: [Contents], words: [Word], choices: [Line]) -> Bool {
  last = boxes.last() else return false
  (text, start) = (text_of(last), question_start(words))
  last.choices == choices
    and leaves_question_whole(words, start)
    and words.size - start <= text.size
    and text[text.size - (words.size - start)..] == words[start..]
}

pub spec fn keeps_own_breaks(boxes: [Contents], words: [Word], choices: [Line]) -> Bool {
  has_own_breaks(boxes, if choices.is_empty() { 0 } else { words.size - question_start(words) })
}

pub spec fn keeps_colors(box: TextBox, earlier: [Contents]) -> Bool {
  at_start = open_after([], earlier.flat_map(pieces_in))
  at_end = open_after(at_start, pieces_in(box.contents))
  open_after([], box.reopened + pieces_in(box.contents) + box.closed) == []
    and open_after([], box.reopened) == at_start
    and box.reopened == at_start.map(color => Piece.open(color))
    and box.closed == at_end.reversed().map(color => Piece.close(color.tag))
}

pub spec fn pieces_in(contents: Contents) -> [Piece] {
  (contents.lines + contents.choices).flat_map(row => row).flat_map(word => word.pieces)
}

fn lay_out(words: [Word], choices: [Line], kind: BoxKind, ruler: Ruler) -> List<Contents> {
  claim result.flat_map(text_of) == words
  claim result.flat_map(contents => contents.choices) == choices
  claim if not choices.is_empty() { ends_with_question(result, words, choices) }
  claim every box in result { ends_at_its_page(box) or not box.choices.is_empty() }
  claim if kind.keeps_breaks { keeps_own_breaks(result, words, choices) }

  question = if choices.is_empty() { words.size } else { question_start(words) }
  var boxes = if kind.keeps_breaks {
    kept_boxes(words, question)
  } else {
    pour(words, question, choices.size, kind, ruler)
  }

  if not choices.is_empty() {
    last = boxes.pop() else Contents {}
    boxes.push(Contents { ..last, choices: choices.list() })
  }

  boxes
}

// What either way of laying out the words has to give, before the choices go in the last box.
pub spec fn is_layout_of(boxes: [Contents], words: [Word], question: Int) -> Bool {
  boxes.flat_map(text_of) == words
    and boxes.flat_map(contents => contents.choices) == []
    and (every at, box in boxes {
      ends_at_its_page(box) or (at + 1 == boxes.size and question < words.size)
    })
    and if 0 <= question < words.size {
      boxes.size > 0 and text_of(boxes[boxes.size - 1]).ends_with(words[question..])
    }
}

fn pour(
  words: [Word],
  question: Size,
  choices: Size,
  kind: BoxKind,
  ruler: Ruler,
) -> List<Contents> {
  claim is_layout_of(result, words, question)

  space = ruler.font.width_of(' ')
  parts =
    split_boxes(measure(words, ruler), question, choices, kind.frame, space, limit: kind.limit)
  var boxes = List<Contents>()
  for at, part in parts {
    invariant boxes.flat_map(text_of) == parts[..at].flat_map(it => it).map(it => it.word)
    invariant boxes.flat_map(contents => contents.choices) == []
    invariant boxes.size == at
      and every i, box in boxes { text_of(box) == parts[i].map(it => it.word) }
    invariant every box in boxes {
      every line in box.lines { line.size > 0 }
    }

    invariant every i, box in boxes { box.pause == parts[i][parts[i].size - 1].pause }

    boxes.push(wrap(part, kind.frame, space))
  }

  prove every part in parts {
    every it in part { (it.pause is :page) == it.word.ends_page }
  }

  boxes
}

fn wrap(words: [Measured], frame: Frame, space: Int) -> Contents {
  claim text_of(result) == words.map(it => it.word) and result.choices.is_empty()
  claim every line in result.lines { line.size > 0 }
  claim if words.last() is some(last) { result.pause == last.pause }

  parts = split_lines(words, frame, space)
  var lines = List<Line>()
  for at, part in parts {
    invariant lines.flat_map(line => line) == parts[..at].flat_map(it => it).map(it => it.word)

    lines.push(part.map(it => it.word))
  }

  Contents { lines, pause: words.last()?.pause else :sentence }
}

pub fn carry_colors(boxes: [Contents], kind: BoxKind, ruler: Ruler) -> List<TextBox> {
  claim result.map(box => box.contents) == boxes
  claim every at, box in result { box.fits == earns_mark(box.contents, at, kind, ruler) }
  claim every at, box in result { keeps_colors(box, boxes[..at]) }

  var finished = List<TextBox>(), open = List<Color>()
  for at, contents in boxes {
    // The colors that are open are those that the message would have here if it had no breaks.
    invariant open == open_after([], boxes[..at].flat_map(pieces_in))

    reopened = opening(open)
    open = colors_after(open, contents.pieces())
    closed = closing(open)
    proof read_in_turn([], boxes[..at].flat_map(pieces_in), contents.pieces())
    proof read_in_turn([], reopened, contents.pieces())
    fits = contents.fits(kind.frame, ruler) and kind.bad_line is none and kind.allows(at + 1)
    finished.push(TextBox { reopened, contents, closed, fits })
  }

  finished
}
