// The layout of a message that keeps the writer's own breaks. Nothing is measured to choose it.
import ./boxes { Contents }
import ./markup { Token }
import ./words { Word }

// The words from `question` on stay in the last box, to be with their choices. So a [box] among
// them ends only its line.
pub fn kept_boxes(words: [Word], question: Size) -> List<Contents> {
  parts = split_before(
    words,
    at => at <= question and (words[at - 1].ends_page or words[at].gap_before is :box),
  )
  parts.map(part => kept_box(part))
}

fn kept_box(words: [Word]) -> Contents {
  Contents {
    lines: split_before(words, at => words[at].gap_before is not :space),
    pause: if words[words.size - 1].ends_page { :page } else { :kept },
  }
}

// The first word always begins a part, so none is empty.
fn split_before(words: [Word], begins_part: fn(Int) -> Bool) -> List<List<Word>> {
  var parts = List<List<Word>>(), start = 0
  for end in 1..=words.size {
    if end == words.size or begins_part(end) {
      parts.push(words[start..end].list())
      start = end
    }
  }

  parts
}

// How many of a text's old breaks end no line or box of its layout. Several in a row count as the
// strongest, and a [box] that ends only its line wasn't kept.
pub fn count_unkept_breaks(tokens: [Token], boxes: [Contents]) -> Int {
  written = tokens
    .split_where(token => token is :piece(_))
    .count(gap => (gap.has(:line_break) or gap.has(:box_break)) and not gap.has(:page_break))
  var kept = 0
  for at, box in boxes {
    if at > 0 and boxes[at - 1].pause is :kept { kept += 1 }
    for row, line in box.lines {
      if row > 0 and line[0].gap_before is :line { kept += 1 }
    }
  }

  written - kept
}
