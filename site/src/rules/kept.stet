// The layout of a message that keeps the writer's own breaks. Nothing is measured to choose it.
import ./boxes { Contents, Line }
import ./fitting { ends_at_its_page, is_layout_of, text_of }
import ./words { Word }

// The words from `question` on stay in the last box, to be with their choices. So a [box] among
// them ends only its line.
pub fn kept_boxes(words: [Word], question: Size) -> List<Contents> {
  claim is_layout_of(result, words, question)
  claim has_own_breaks(result, words.size - question)

  var boxes = List<Contents>(), start = 0
  for at, word in words {
    invariant 0 <= start <= at and (start < words.size or at == words.size)
    invariant at < words.size or start == at
    invariant boxes.flat_map(text_of) == words[..start]
    invariant boxes.flat_map(box => box.choices) == [] and boxes.is_empty() == (start == 0)
    invariant every i in start + 1..min(at + 1, words.size) { not begins_box(words, i, question) }
    invariant if 0 < start < words.size {
      begins_box(words, start, question)
        and (boxes[boxes.size - 1].pause is :page) == words[start - 1].ends_page
    }

    invariant if start == words.size and question < words.size {
      text_of(boxes[boxes.size - 1]).ends_with(words[question..])
    }

    invariant every i, box in boxes {
      ends_at_its_page(box)
        or (start == words.size and i + 1 == boxes.size and question < words.size)
    }

    invariant has_own_breaks(boxes, if start == words.size { words.size - question } else { 0 })
    invariant every box in boxes { box.pause is :page | :kept }

    if at + 1 < words.size and not begins_box(words, at + 1, question) { continue }
    lines = kept_lines(words[start..at + 1])
    boxes.push(Contents { lines, pause: if word.ends_page { :page } else { :kept } })
    start = at + 1
  }

  boxes
}

fn begins_box(words: [Word], at: Int, question: Size) -> Bool {
  require 0 < at < words.size

  at <= question and (words[at - 1].ends_page or words[at].gap_before is :box)
}

fn kept_lines(words: [Word]) -> List<Line> {
  claim result.flat_map(line => line) == words and are_own_lines(result)

  var lines = List<Line>()
  for at, word in words {
    invariant lines.flat_map(line => line) == words[..at] and are_own_lines(lines)

    if lines.is_empty() or word.gap_before is not :space {
      lines.push([word])
    } else {
      lines[lines.size - 1].push(word)
    }
  }

  lines
}

// Lines and boxes end just where the writer ended them, except that no box ends among the last
// `asked` words. Those are the question.
pub spec fn has_own_breaks(boxes: [Contents], asked: Int) -> Bool {
  every at, box in boxes {
    text = text_of(box)
    are_own_lines(box.lines)
      and (at == 0 or boxes[at - 1].pause is :page or text.first()?.gap_before == :box)
      and (at + 1 == boxes.size or box.pause is :page | :kept)
      and every i in 1..text.size {
        (text[i].gap_before is not :box and not text[i - 1].ends_page)
          or (at + 1 == boxes.size and text.size - i < asked)
      }
  }
}

// Whether a [box] between two words of these boxes' text doesn't end a box.
pub spec fn drops_a_box(boxes: [Contents]) -> Bool {
  any box in boxes {
    any at in 1..text_of(box).size { text_of(box)[at].gap_before is :box }
  }
}

spec fn are_own_lines(lines: [Line]) -> Bool {
  every row, line in lines {
    line.size > 0
      and (row == 0 or line[0].gap_before is not :space)
      and every i in 1..line.size { line[i].gap_before is :space }
  }
}
