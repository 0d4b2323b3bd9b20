// Looks for a fitted message's problems. Those that keep a box from fitting are in misfits.stet.
import ./box_kind { BoxKind }
import ./boxes { Contents, ends_in_scrap, opening_of, quoted }
import ./colors { follow }
import ./kept { drops_a_box }
import ./markup { Color, Piece }
import ./misfits { size_problems, unknowns }
import ./problems { Problem }
import ./question { question_start }
import ./removed_breaks { RemovedBreaks }
import ./ruler { Ruler }
import ./words { Word }

// These go before a message's other problems, which may only come of its having the wrong box.
pub fn box_row_problems(kind: BoxKind, boxes: Int) -> List<Problem> {
  var problems = List<Problem>()
  if kind.limit is some(limit) and boxes > limit {
    problems.push(:over_limit(boxes, kind.name, limit))
  }

  if kind.bad_line is some(line) { problems.push(:bad_box_row(line)) }
  problems
}

// Each problem of the boxes is listed once, and the worst come first.
pub fn problems_in(boxes: [Contents], kind: BoxKind, ruler: Ruler) -> List<Problem> {
  claim (any problem in result { problem.is_misfit() })
    == any box in boxes { not box.deserves_mark(kind.frame, ruler) }
  claim every problem in result { Int(result[0].severity()) <= Int(problem.severity()) }
  claim if ends_in_scrap(boxes) { result.size > 0 }
  claim if kind.keeps_breaks and drops_a_box(boxes) { result.size > 0 }

  rows = boxes.flat_map(box => box.spaced_rows())
  misfits = boxes.flat_map(box => size_problems(box, kind.frame, ruler)) + unknowns(rows, ruler)
  prove (every row in rows {
    every piece in row { ruler.covers(piece) }
  }) == every box in boxes { box.is_measurable(ruler) }

  prove misfits.is_empty() or misfits[0].is_misfit()

  found = misfits
    + color_problems(rows.flatten())
    + split_clauses(boxes)
    + (if kind.keeps_breaks { dropped_boxes(boxes) } else { [] })
    + question_scraps(boxes)

  prove (any problem in found { problem.is_misfit() })
    == any box in boxes { not box.deserves_mark(kind.frame, ruler) }
  Set.of(found).keys().sorted_by(problem => Int(problem.severity()))
}

fn color_problems(pieces: [Piece]) -> List<Problem> {
  claim every problem in result { not problem.is_misfit() }

  var problems = List<Problem>(), open = List<Color>()
  for piece in pieces {
    if piece is :close(tag) and open.last()?.tag != tag { problems.push(:unopened_color(tag)) }
    follow(edit open, piece)
  }

  problems + open.map(color => Problem.unclosed_color(color))
}

fn split_clauses(boxes: [Contents]) -> List<Problem> {
  claim every problem in result { not problem.is_misfit() }

  var problems = List<Problem>()
  for at in 1..boxes.size {
    if boxes[at - 1].pause.is_natural { continue }
    (before, after) = (boxes[at - 1].words(), boxes[at].words())
    problems.push(:split_clause(quoted(before.last_items(1)), quoted(after.first_items(1))))
  }

  problems
}

// Where the question begins is a guess, so a kept [box] inside it may have been meant to go before
// it.
fn dropped_boxes(boxes: [Contents]) -> List<Problem> {
  claim every problem in result { not problem.is_misfit() }
  claim (result.size > 0) == drops_a_box(boxes)

  texts = boxes.map(box => box.lines.flat_map(line => line))
  if not texts.any(text => text.size > 1 and text[1..].any(word => word.gap_before is :box)) {
    return []
  }

  words = texts.flatten()
  [:dropped_box(opening_of(words[question_start(words)..]))]
}

// The end of a sentence is a guess, so a word or two may be only the end of the question.
fn question_scraps(boxes: [Contents]) -> List<Problem> {
  claim every problem in result { not problem.is_misfit() }
  claim (result.size > 0) == ends_in_scrap(boxes)

  [.., before, last] = boxes else return []
  if last.choices.is_empty() or before.pause is :page { return [] }
  words = last.lines.flat_map(line => line).filter(word => word.is_visible())
  if words.size is 1 | 2 { [:question_scrap(quoted(words))] } else { [] }
}

// These come of joining the lines that were pasted. They're never worse than another problem, so
// they go last.
pub fn joining_problems(removed: RemovedBreaks, under_choices: [Word]) -> List<Problem> {
  claim every problem in result { problem.severity() is :awkward }

  // Nobody can tell "moun-" + "tain" from "well-" + "known", so a person has to look.
  var problems = Set.of(removed.hyphenated).keys().map(word => Problem.old_hyphen(word))

  // Words under the last choice may have been meant as a new message, but codes alone weren't.
  words = under_choices.filter(word => word.is_visible())
  if not words.is_empty() { problems.push(:joined_to_last_choice(quoted(words))) }
  problems
}
