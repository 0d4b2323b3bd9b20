// Why a message needs a rewrite.
import ./box_kind { BoxKind }
import ./boxes { Contents, ends_in_scrap, excess, is_always_within, quoted }
import ./colors { follow }
import ./kept { drops_a_box }
import ./layout { Frame }
import ./markup { Color, Piece, Token }
import ./question { question_start }
import ./ruler { Ruler }
import ./words { Word, words_of }

// How bad a problem is, worst first. An awkward message still works in the game.
pub table Severity | label: Str {
  overflow         | "Doesn't fit"
  unmeasured       | "Can't measure"
  broken           | "Broken code"
  awkward          | "Reads badly"
}

pub type Problem =
  | over_limit(boxes: Int, name: Text, limit: Int)
  | wide_line(line: Text, over: Int)
  | wide_choice(choice: Text, over: Int)
  | tall_box(opening: Text, lines: Int, choices: Int, room: Int)
  | parted_question
  | bad_box_row(line: Size)
  | nameless_row(line: Size)
  | unknown_placeholder(name: Text)
  | unmeasured_value(name: Text, example: Char)
  | missing_widths(List<Char>)
  | stray_sign(Char)
  | name_code(code: Text)
  | unopened_color(tag: Text)
  | unclosed_color(Color)
  | piled_colors
  | split_clause(before: Text, after: Text)
  | dropped_box(opening: Text)
  | question_scrap(words: Text)
  | old_hyphen(word: Text)
  | joined_to_last_choice(words: Text)

pub fn Problem.severity(self) -> Severity {
  match self {
    :over_limit(..) | :wide_line(..) | :wide_choice(..) | :tall_box(..) => :overflow
    :bad_box_row(_)
      | :nameless_row(_)
      | :unknown_placeholder(_)
      | :unmeasured_value(..)
      | :missing_widths(_) => :unmeasured
    :parted_question
      | :stray_sign(_)
      | :name_code(_)
      | :unopened_color(_)
      | :unclosed_color(_)
      | :piled_colors => :broken
    :split_clause(..)
      | :dropped_box(_)
      | :question_scrap(_)
      | :old_hyphen(_)
      | :joined_to_last_choice(_) => :awkward
  }
}

// Whether this is a reason for a box not to be marked as fitting.
pub spec fn Problem.is_misfit(self) -> Bool {
  @severity() is :overflow | :unmeasured
    or self is :stray_sign(_) | :name_code(_) | :parted_question
}

// These go before a message's other problems, which may only come of its having the wrong box.
pub fn box_row_problems(kind: BoxKind, boxes: Int) -> List<Problem> {
  var problems = List<Problem>()
  if kind.limit is some(limit) and boxes > limit {
    problems.push(:over_limit(boxes, kind.name, limit))
  }

  if kind.bad_line is some(line) { problems.push(:bad_box_row(line)) }
  problems
}

// Each problem is listed once, and the worst come first. The old texts are those whose lines were
// joined, as they were pasted.
pub fn problems_in(
  old_texts: [List<Token>],
  under_choices: [Word],
  boxes: [Contents],
  kind: BoxKind,
  ruler: Ruler,
) -> List<Problem> {
  claim (any problem in result { problem.is_misfit() })
    == any box in boxes { not box.deserves_mark(kind.frame, ruler) }
  claim every problem in result { Int(result[0].severity()) <= Int(problem.severity()) }
  claim if ends_in_scrap(boxes) { result.size > 0 }
  claim if kind.keeps_breaks and drops_a_box(boxes) { result.size > 0 }

  rows = boxes.flat_map(box => box.spaced_rows())
  misfits = boxes.flat_map(box => size_problems(box, kind.frame, ruler)) + unknowns(rows, ruler)
  prove (every row in rows {
    every piece in row { ruler.covers(piece) }
  }) == every box in boxes { box.is_measurable(ruler) }

  prove misfits.is_empty() or misfits[0].is_misfit()

  found = misfits
    + color_problems(rows.flatten())
    + split_clauses(boxes)
    + (if kind.keeps_breaks { dropped_boxes(boxes) } else { [] })
    + question_scraps(boxes)
    + old_texts.flat_map(text => old_hyphens(text))
    + joined_words(under_choices)

  prove (any problem in found { problem.is_misfit() })
    == any box in boxes { not box.deserves_mark(kind.frame, ruler) }
  Set.of(found).keys().sorted_by(problem => Int(problem.severity()))
}

fn size_problems(box: Contents, frame: Frame, ruler: Ruler) -> List<Problem> {
  claim every problem in result { problem.is_misfit() }
  claim if box.is_measurable(ruler) { result.is_empty() == box.deserves_mark(frame, ruler) }

  var problems = List<Problem>()
  for at, line in box.lines {
    invariant if box.is_measurable(ruler) {
      problems.is_empty() == every i in 0..at { is_always_within(box.lines[i], frame.width, ruler) }
    }

    over = excess(line, frame.width, ruler)
    if over > 0 { problems.push(:wide_line(quoted(line), over)) }
  }

  spec do_lines_fit = problems.is_empty()
  room = frame.width - frame.choice_indent
  for at, choice in box.choices {
    invariant if box.is_measurable(ruler) {
      problems.is_empty()
        == (do_lines_fit and every i in 0..at { is_always_within(box.choices[i], room, ruler) })
    }

    over = excess(choice, room, ruler)
    if over > 0 { problems.push(:wide_choice(quoted(choice), over)) }
  }

  if box.lines.size + box.choices.size > frame.lines {
    opening = opening_of(box.lines.flatten())
    problems.push(:tall_box(opening, box.lines.size, box.choices.size, frame.lines))
  }

  if box.parts_question() { problems.push(:parted_question) }
  problems
}

fn opening_of(words: [Word]) -> Text {
  quoted(words.filter(word => word.is_visible()).first_items(3))
}

fn unknowns(rows: [List<Piece>], ruler: Ruler) -> List<Problem> {
  claim every problem in result { problem.is_misfit() }
  claim result.is_empty() == every row in rows {
    every piece in row { ruler.covers(piece) }
  }

  var problems = List<Problem>(), letters = List<Char>()
  for done, row in rows {
    invariant (problems.is_empty() and every letter in letters { ruler.font.has(letter) })
      == every earlier in rows[..done] {
        every piece in earlier { ruler.covers(piece) }
      }

    spec was_covered = problems.is_empty() and every letter in letters { ruler.font.has(letter) }
    for at, piece in row {
      invariant (problems.is_empty() and every letter in letters { ruler.font.has(letter) })
        == (was_covered and every i in 0..at { ruler.covers(row[i]) })

      if ruler.knows(piece) { continue }
      match piece {
        :letter(letter) => letters.push(letter)
        :stray(sign) => problems.push(stray_problem(sign, row[at + 1..]))
        :placeholder(name) => problems.append(placeholder_problems(name, ruler))
        :open(_) | :close(_) | :code(_) => {}
      }
    }
  }

  missing = Set.of(letters).keys().filter(letter => not ruler.font.has(letter))
  if not missing.is_empty() { problems.push(:missing_widths(missing)) }
  problems
}

// A backslash is only left before an n where it begins a code such as \ni[3].
fn stray_problem(sign: Char, rest: [Piece]) -> Problem {
  claim result.is_misfit()

  if sign != '\\' or rest.first() != Piece.letter('n') { return :stray_sign(sign) }
  end = rest.find_where(piece => piece is :code(_)) else panic("such a code ends in its brackets")
  :name_code("{sign}{rest[..end + 1].map(piece => piece.written()).join("")}")
}

// A name may hold thousands of letters, which are too many to list in each message.
fn placeholder_problems(name: Str, ruler: Ruler) -> List<Problem> {
  claim every problem in result { problem.is_misfit() }
  claim result.is_empty() == ruler.knows(:placeholder(name))

  var problems = List<Problem>()
  if ruler.nameless_row is some(line) { problems.push(:nameless_row(line)) }
  allowed = ruler.placeholders.get(name) else return problems + [Problem.unknown_placeholder(name)]
  for rule in allowed {
    if rule.letters().first_where(letter => not ruler.font.has(letter)) is some(letter) {
      return problems + [Problem.unmeasured_value(name, letter)]
    }
  }

  problems
}

fn color_problems(pieces: [Piece]) -> List<Problem> {
  claim every problem in result { not problem.is_misfit() }

  var problems = List<Problem>(), open = List<Color>()
  for piece in pieces {
    if piece is :close(tag) and open.last()?.tag != tag { problems.push(:unopened_color(tag)) }
    follow(edit open, piece)
  }

  problems + open.map(color => Problem.unclosed_color(color))
}

fn split_clauses(boxes: [Contents]) -> List<Problem> {
  claim every problem in result { not problem.is_misfit() }

  var problems = List<Problem>()
  for at in 1..boxes.size {
    if boxes[at - 1].pause.is_natural { continue }
    (before, after) = (boxes[at - 1].words(), boxes[at].words())
    problems.push(:split_clause(quoted(before.last_items(1)), quoted(after.first_items(1))))
  }

  problems
}

// Where the question begins is a guess, so a kept [box] inside it may have been meant to go before
// it.
fn dropped_boxes(boxes: [Contents]) -> List<Problem> {
  claim every problem in result { not problem.is_misfit() }
  claim (result.size > 0) == drops_a_box(boxes)

  texts = boxes.map(box => box.lines.flat_map(line => line))
  if not texts.any(text => text.size > 1 and text[1..].any(word => word.gap_before is :box)) {
    return []
  }

  words = texts.flatten()
  [:dropped_box(opening_of(words[question_start(words)..]))]
}

// The end of a sentence is a guess, so a word or two may be only the end of the question.
fn question_scraps(boxes: [Contents]) -> List<Problem> {
  claim every problem in result { not problem.is_misfit() }
  claim (result.size > 0) == ends_in_scrap(boxes)

  [.., before, last] = boxes else return []
  if last.choices.is_empty() or before.pause is :page { return [] }
  words = last.lines.flat_map(line => line).filter(word => word.is_visible())
  if words.size is 1 | 2 { [:question_scrap(quoted(words))] } else { [] }
}

// Nobody can tell "moun-" + "tain" from "well-" + "known", so a person has to look.
fn old_hyphens(tokens: [Token]) -> List<Problem> {
  claim every problem in result { not problem.is_misfit() }

  var problems = List<Problem>()
  lines = tokens.split_where(token => token is :line_break | :box_break)
  for line in lines[..lines.size - 1] {
    word = quoted(words_of(line).last_items(1))
    if word.size > 1 and word.ends_with("-") and not word.ends_with("--") {
      problems.push(:old_hyphen(word))
    }
  }

  problems
}

// Words under the last choice may have been meant as a new message, but codes alone weren't.
fn joined_words(under_choices: [Word]) -> List<Problem> {
  claim every problem in result { not problem.is_misfit() }

  words = under_choices.filter(word => word.is_visible())
  if words.is_empty() { [] } else { [:joined_to_last_choice(quoted(words))] }
}
