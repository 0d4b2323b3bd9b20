// Why a message needs a rewrite, in words that say what to do about it.
import ./box_kind { BoxKind }
import ./boxes { Contents, ends_in_scrap, excess, is_always_within, quoted }
import ./colors { follow, most_open_colors }
import ./font { name_of }
import ./kept { drops_a_box }
import ./layout { Frame }
import ./markup { Color, Piece, Token }
import ./question { question_start }
import ./ruler { Ruler }
import ./words { Word, words_of }

// How bad a problem is, worst first. An awkward message still works in the game.
pub table Severity | label: Str {
  overflow         | "Doesn't fit"
  unmeasured       | "Can't measure"
  broken           | "Broken code"
  awkward          | "Reads badly"
}

pub type Problem =
  | over_limit(boxes: Int, name: Text, limit: Int, is_kept: Bool)
  | wide_word(word: Text, over: Int)
  | wide_line(line: Text, over: Int)
  | wide_choice(choice: Text, over: Int)
  | tall_question(opening: Text, lines: Int, choices: Int, room: Int)
  | tall_box(opening: Text, rows: Int, room: Int)
  | tall_last_box(rows: Int, room: Int)
  | parted_question
  | bad_box_row(line: Size)
  | nameless_row(line: Size)
  | unknown_placeholder(name: Text)
  | unmeasured_value(name: Text, example: Char)
  | missing_widths(List<Char>)
  | stray_sign(Char)
  | name_code(code: Text)
  | unopened_color(tag: Text)
  | unclosed_color(Color)
  | piled_colors
  | split_clause(before: Text, after: Text)
  | dropped_box(opening: Text)
  | question_scrap(words: Text, is_kept: Bool)
  | old_hyphen(word: Text)
  | joined_to_last_choice(words: Text)

pub fn Problem.severity(self) -> Severity {
  match self {
    :over_limit(..)
      | :wide_word(..)
      | :wide_line(..)
      | :wide_choice(..)
      | :tall_question(..)
      | :tall_box(..)
      | :tall_last_box(..) => :overflow
    :bad_box_row(_)
      | :nameless_row(_)
      | :unknown_placeholder(_)
      | :unmeasured_value(..)
      | :missing_widths(_) => :unmeasured
    :parted_question
      | :stray_sign(_)
      | :name_code(_)
      | :unopened_color(_)
      | :unclosed_color(_)
      | :piled_colors => :broken
    :split_clause(..)
      | :dropped_box(_)
      | :question_scrap(..)
      | :old_hyphen(_)
      | :joined_to_last_choice(_) => :awkward
  }
}

// Whether this is a reason for a box not to be marked as fitting.
pub spec fn Problem.is_misfit(self) -> Bool {
  @severity() is :overflow | :unmeasured
    or self is :stray_sign(_) | :name_code(_) | :parted_question
}

pub fn Problem.advice(self) -> Text {
  match self {
    :over_limit(boxes, name, limit, false) => "It needs {boxes} boxes, and {name} allows {limit}. Shorten it, or remove any [page] that it can do without."
    :over_limit(boxes, name, limit, true) => "It needs {boxes} boxes, and {name} allows {limit}. Its breaks are kept, so remove a [box] or a [page]."
    :wide_word(word, over) =>
      "“{word}” is {over} px too wide for a line, and a word is never split."
    :wide_line(line, over) => "The line “{line}” is {over} px too wide. Shorten it, or add a break."
    :wide_choice(choice, over) => "The choice “{choice}” is {over} px too wide for its line."
    :tall_question(opening, lines, choices, room) =>
      tall_question_advice(opening, lines, choices, room)
    :tall_box(opening, rows, room) => "The box that begins “{opening}” takes {rows} lines, and a box has {room}. Cut some, or add a [box]."
    :tall_last_box(rows, room) => "The last box takes {rows} lines with its choices, and a box has {room}. Cut some lines or choices."
    :parted_question => "A [page] would part the question from its choices. Move it or remove it."
    :bad_box_row(line) => "Line {line} of the boxes can't be read, so it could be for this message. Mend it or remove it."
    :nameless_row(line) => "Line {line} of the placeholders has no name before an “=”, so it could be for any of them. Mend it or remove it."
    :unknown_placeholder(name) => "\{{name}} has no values. Add it under Placeholders."
    :unmeasured_value(name, example) => "\{{name}} can hold letters that have no width, such as “{name_of(example)}”. They're listed under Letter widths."
    :missing_widths(letters) => missing_widths_advice(letters)
    :stray_sign(sign) =>
      "A “{sign}” doesn't begin a whole code. Finish it, or write \\{sign} for the sign itself."
    :name_code(code) => "“{code}” is a game's code, so its width isn't known. Make a placeholder of it, since a second backslash would make it plain letters."
    :unopened_color(tag) => "</{tag}> doesn't match the color that's open there."
    :unclosed_color(color) =>
      "{Piece.open(color).written()} is never closed, so it runs to the end of the message."
    :piled_colors => "This message has more than {most_open_colors} colors open at once, so it's left as it was pasted. Close each <color> with </color>, write any other code in [square brackets], and leave a blank line between messages."
    :split_clause(before, after) => "A box has to end mid-clause, between “{before}” and “{after}”. Shorten the sentence, or give it a pause."
    :dropped_box(opening) => "A [box] was taken out, since it's inside the question, which was taken to begin at “{opening}”. A [page] there keeps the break."
    :question_scrap(words, false) => "The choices come up under just “{words}”. Shorten what comes before, or put a [page] there to accept the break."
    :question_scrap(words, true) => "The choices come up under just “{words}”. Remove the [box] before that, or make it a [page] to accept the break."
    :old_hyphen(word) =>
      "An old break came after “{word}”, and is now a space. Join the word up if it was split."
    :joined_to_last_choice(words) =>
      "“{words}” was joined to the last choice. A blank line above it would begin a new message."
  }
}

// A line that was never translated has dozens of such letters.
const most_named = 12

fn missing_widths_advice(letters: [Char]) -> Text {
  var names = letters.first_items(most_named).map(letter => "“{name_of(letter)}”").join(", ")
  if letters.size > most_named {
    names += " and {(letters.size - most_named).with_commas()} more"
  }

  "There's no width for {names}. Add to the letter widths, or change the text."
}

fn tall_question_advice(opening: Str, lines: Int, choices: Int, room: Int) -> Text {
  needed = (lines + choices).with_noun("line", "lines")
  if choices > room or (choices == room and lines > 0) {
    return "The question and its choices take {needed}, and a box has {room}. Offer fewer choices."
  }

  "The question and its choices take {needed}, and a box has {room}. Cut the question to {(room - choices).with_noun("line", "lines")}."
    + " It was taken to begin at “{opening}”, and a [page] can mark a later start."
}

// These go before a message's other problems, which may only come of its having the wrong box.
pub fn box_row_problems(kind: BoxKind, boxes: Int) -> List<Problem> {
  var problems = List<Problem>()
  if kind.limit is some(limit) and boxes > limit {
    problems.push(:over_limit(boxes, kind.name, limit, kind.keeps_breaks))
  }

  if kind.bad_line is some(line) { problems.push(:bad_box_row(line)) }
  problems
}

// Each problem is listed once, and the worst come first. The old texts are those whose lines were
// joined, as they were pasted.
pub fn problems_in(
  old_texts: [List<Token>],
  under_choices: [Word],
  boxes: [Contents],
  frame: Frame,
  ruler: Ruler,
  is_kept: Bool,
) -> List<Problem> {
  claim (any problem in result { problem.is_misfit() })
    == any box in boxes { not box.deserves_mark(frame, ruler) }
  claim every problem in result { Int(result[0].severity()) <= Int(problem.severity()) }
  claim if ends_in_scrap(boxes) { result.size > 0 }
  claim if is_kept and drops_a_box(boxes) { result.size > 0 }

  rows = boxes.flat_map(box => box.spaced_rows())
  misfits = boxes.flat_map(box => size_problems(box, frame, ruler, is_kept)) + unknowns(rows, ruler)
  prove (every row in rows {
    every piece in row { ruler.covers(piece) }
  }) == every box in boxes { box.is_measurable(ruler) }

  prove misfits.is_empty() or misfits[0].is_misfit()

  found = misfits
    + color_problems(rows.flatten())
    + split_clauses(boxes)
    + dropped_boxes(boxes, is_kept)
    + question_scraps(boxes, is_kept)
    + old_texts.flat_map(text => old_hyphens(text))
    + joined_words(under_choices)

  prove (any problem in found { problem.is_misfit() })
    == any box in boxes { not box.deserves_mark(frame, ruler) }
  Set.of(found).keys().sorted_by(problem => Int(problem.severity()))
}

fn size_problems(box: Contents, frame: Frame, ruler: Ruler, is_kept: Bool) -> List<Problem> {
  claim every problem in result { problem.is_misfit() }
  claim if box.is_measurable(ruler) { result.is_empty() == box.deserves_mark(frame, ruler) }

  var problems = List<Problem>()
  for at, line in box.lines {
    invariant if box.is_measurable(ruler) {
      problems.is_empty() == every i in 0..at { is_always_within(box.lines[i], frame.width, ruler) }
    }

    over = excess(line, frame.width, ruler)
    if over > 0 {
      problems.push(
        if is_kept { :wide_line(quoted(line), over) } else { :wide_word(quoted(line), over) }
      )
    }
  }

  spec do_lines_fit = problems.is_empty()
  room = frame.width - frame.choice_indent
  for at, choice in box.choices {
    invariant if box.is_measurable(ruler) {
      problems.is_empty()
        == (do_lines_fit and every i in 0..at { is_always_within(box.choices[i], room, ruler) })
    }

    over = excess(choice, room, ruler)
    if over > 0 { problems.push(:wide_choice(quoted(choice), over)) }
  }

  if box.lines.size + box.choices.size > frame.lines {
    problems.push(height_problem(box, frame, is_kept))
  }

  if box.parts_question() { problems.push(:parted_question) }
  problems
}

fn height_problem(box: Contents, frame: Frame, is_kept: Bool) -> Problem {
  claim result.is_misfit()

  opening = opening_of(box.lines.flatten())

  // A poured box only has too many lines when it holds nothing but a question and its choices.
  if not is_kept {
    return :tall_question(opening, box.lines.size, box.choices.size, frame.lines)
  }

  if box.choices.is_empty() { return :tall_box(opening, box.lines.size, frame.lines) }
  :tall_last_box(box.lines.size + box.choices.size, frame.lines)
}

fn opening_of(words: [Word]) -> Text {
  quoted(words.filter(word => word.is_visible()).first_items(3))
}

fn unknowns(rows: [List<Piece>], ruler: Ruler) -> List<Problem> {
  claim every problem in result { problem.is_misfit() }
  claim result.is_empty() == every row in rows {
    every piece in row { ruler.covers(piece) }
  }

  var problems = List<Problem>(), letters = List<Char>()
  for done, row in rows {
    invariant (problems.is_empty() and every letter in letters { ruler.font.has(letter) })
      == every earlier in rows[..done] {
        every piece in earlier { ruler.covers(piece) }
      }

    spec was_covered = problems.is_empty() and every letter in letters { ruler.font.has(letter) }
    for at, piece in row {
      invariant (problems.is_empty() and every letter in letters { ruler.font.has(letter) })
        == (was_covered and every i in 0..at { ruler.covers(row[i]) })

      if ruler.knows(piece) { continue }
      match piece {
        :letter(letter) => letters.push(letter)
        :stray(sign) => problems.push(stray_problem(sign, row[at + 1..]))
        :placeholder(name) => problems.append(placeholder_problems(name, ruler))
        :open(_) | :close(_) | :code(_) => {}
      }
    }
  }

  missing = Set.of(letters).keys().filter(letter => not ruler.font.has(letter))
  if not missing.is_empty() { problems.push(:missing_widths(missing)) }
  problems
}

// A backslash is only left before an n where it begins a code such as \ni[3].
fn stray_problem(sign: Char, rest: [Piece]) -> Problem {
  claim result.is_misfit()

  if sign != '\\' or rest.first() != Piece.letter('n') { return :stray_sign(sign) }
  end = rest.find_where(piece => piece is :code(_)) else panic("such a code ends in its brackets")
  :name_code("{sign}{rest[..end + 1].map(piece => piece.written()).join("")}")
}

// A name may hold thousands of letters, which are too many to list in each message.
fn placeholder_problems(name: Str, ruler: Ruler) -> List<Problem> {
  claim every problem in result { problem.is_misfit() }
  claim result.is_empty() == ruler.knows(:placeholder(name))

  var problems = List<Problem>()
  if ruler.nameless_row is some(line) { problems.push(:nameless_row(line)) }
  allowed = ruler.placeholders.get(name) else return problems + [Problem.unknown_placeholder(name)]
  for rule in allowed {
    if rule.letters().first_where(letter => not ruler.font.has(letter)) is some(letter) {
      return problems + [Problem.unmeasured_value(name, letter)]
    }
  }

  problems
}

fn color_problems(pieces: [Piece]) -> List<Problem> {
  claim every problem in result { not problem.is_misfit() }

  var problems = List<Problem>(), open = List<Color>()
  for piece in pieces {
    if piece is :close(tag) and open.last()?.tag != tag { problems.push(:unopened_color(tag)) }
    follow(edit open, piece)
  }

  problems + open.map(color => Problem.unclosed_color(color))
}

fn split_clauses(boxes: [Contents]) -> List<Problem> {
  claim every problem in result { not problem.is_misfit() }

  var problems = List<Problem>()
  for at in 1..boxes.size {
    if boxes[at - 1].pause.is_natural { continue }
    (before, after) = (boxes[at - 1].words(), boxes[at].words())
    problems.push(:split_clause(quoted(before.last_items(1)), quoted(after.first_items(1))))
  }

  problems
}

// Where the question begins is a guess, so a kept [box] inside it may have been meant to go before
// it.
fn dropped_boxes(boxes: [Contents], is_kept: Bool) -> List<Problem> {
  claim every problem in result { not problem.is_misfit() }
  claim (result.size > 0) == (is_kept and drops_a_box(boxes))

  if not is_kept { return [] }
  texts = boxes.map(box => box.lines.flat_map(line => line))
  if not texts.any(text => text.size > 1 and text[1..].any(word => word.gap_before is :box)) {
    return []
  }

  words = texts.flatten()
  [:dropped_box(opening_of(words[question_start(words)..]))]
}

// The end of a sentence is a guess, so a word or two may be only the end of the question.
fn question_scraps(boxes: [Contents], is_kept: Bool) -> List<Problem> {
  claim every problem in result { not problem.is_misfit() }
  claim (result.size > 0) == ends_in_scrap(boxes)

  [.., before, last] = boxes else return []
  if last.choices.is_empty() or before.pause is :page { return [] }
  words = last.lines.flat_map(line => line).filter(word => word.is_visible())
  if words.size is 1 | 2 { [:question_scrap(quoted(words), is_kept)] } else { [] }
}

// Nobody can tell "moun-" + "tain" from "well-" + "known", so a person has to look.
fn old_hyphens(tokens: [Token]) -> List<Problem> {
  claim every problem in result { not problem.is_misfit() }

  var problems = List<Problem>()
  lines = tokens.split_where(token => token is :line_break | :box_break)
  for line in lines[..lines.size - 1] {
    word = quoted(words_of(line).last_items(1))
    if word.size > 1 and word.ends_with("-") and not word.ends_with("--") {
      problems.push(:old_hyphen(word))
    }
  }

  problems
}

// Words under the last choice may have been meant as a new message, but codes alone weren't.
fn joined_words(under_choices: [Word]) -> List<Problem> {
  claim every problem in result { not problem.is_misfit() }

  words = under_choices.filter(word => word.is_visible())
  if words.is_empty() { [] } else { [:joined_to_last_choice(quoted(words))] }
}
