// The old breaks that fitting takes out of a message.
import ./box_kind { BoxKind }
import ./boxes { Contents, quoted }
import ./markup { Token }
import ./words { words_of }

// `hyphenated` has the words that end in a hyphen, where the break after them became a space.
pub data RemovedBreaks { count: Int = 0, hyphenated: List<Text> = [] }

// The text and choices are as they were pasted, and the boxes are what they became.
pub fn removed_breaks(
  text: [Token],
  choices: [List<Token>],
  boxes: [Contents],
  kind: BoxKind,
) -> RemovedBreaks {
  var removed = RemovedBreaks {}
  if kind.keeps_breaks {
    removed.count = gaps_in(text).count(is_old_break) - count_kept(boxes)
  } else {
    removed.add_all_in(text)
  }

  // A choice is joined into one line even under `keep`.
  for choice in choices { removed.add_all_in(choice) }
  removed
}

fn RemovedBreaks.add_all_in(edit self, tokens: [Token]) {
  // Joining takes out every [box], so even one beside a [page] counts. Under `keep` it doesn't,
  // since there the two are one break, which is kept as the [page].
  @count += gaps_in(tokens).count(gap => is_old_break(gap) or gap.has(:box_break))
  @hyphenated.append(hyphenated_words(tokens))
}

// What lies between each two pieces. So a [box] on a line of its own is one break, and not three.
fn gaps_in(tokens: [Token]) -> List<[Token]> { tokens.split_where(token => token is :piece(_)) }

// Several breaks in a row count as the strongest, and a [page] isn't an old one.
fn is_old_break(gap: [Token]) -> Bool {
  (gap.has(:line_break) or gap.has(:box_break)) and not gap.has(:page_break)
}

// How many old breaks still end a line or a box. A [box] that ends only its line wasn't kept.
fn count_kept(boxes: [Contents]) -> Int {
  var kept = 0
  for at, box in boxes {
    if at > 0 and boxes[at - 1].pause is :kept { kept += 1 }
    for row, line in box.lines {
      if row > 0 and line[0].gap_before is :line { kept += 1 }
    }
  }

  kept
}

fn hyphenated_words(tokens: [Token]) -> List<Text> {
  var words = List<Text>()
  lines = tokens.split_where(token => token is :line_break | :box_break)
  for line in lines[..lines.size - 1] {
    word = quoted(words_of(line).last_items(1))
    if word.size > 1 and word.ends_with("-") and not word.ends_with("--") { words.push(word) }
  }

  words
}
