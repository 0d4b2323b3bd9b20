// Why a message needs a rewrite, in words that say what to do about it.
import ./box_kind { BoxKind }
import ./boxes { Contents, ends_in_scrap, excess, is_always_within, quoted }
import ./colors { follow, most_open_colors }
import ./font { name_of }
import ./layout { Frame }
import ./markup { Color, Piece, Token }
import ./ruler { Ruler }
import ./words { Word, words_of }

// The kinds of problem, worst first. An awkward message still works in the game.
pub table Kind | label: Str {
  overflow     | "Doesn't fit"
  unmeasured   | "Can't measure"
  broken       | "Broken code"
  awkward      | "Reads badly"
}

pub type Problem =
  | over_limit(boxes: Int, name: Text, limit: Int)
  | wide_word(word: Text, over: Int)
  | wide_choice(choice: Text, over: Int)
  | tall_question(opening: Text, lines: Int, choices: Int, room: Int)
  | parted_question
  | bad_box_row(line: Size)
  | nameless_row(line: Size)
  | unknown_placeholder(name: Text)
  | unmeasured_value(name: Text, example: Char)
  | missing_widths(List<Char>)
  | stray_sign(Char)
  | unopened_color(tag: Text)
  | unclosed_color(Color)
  | piled_colors
  | split_clause(before: Text, after: Text)
  | question_scrap(words: Text)
  | old_hyphen(word: Text)
  | joined_to_last_choice(words: Text)

pub fn Problem.kind(self) -> Kind {
  match self {
    :over_limit(..) | :wide_word(..) | :wide_choice(..) | :tall_question(..) => :overflow
    :bad_box_row(_) => :unmeasured
    :nameless_row(_) | :unknown_placeholder(_) | :unmeasured_value(..) | :missing_widths(_) =>
      :unmeasured
    :parted_question | :stray_sign(_) | :unopened_color(_) | :unclosed_color(_) | :piled_colors =>
      :broken
    :split_clause(..) | :question_scrap(_) | :old_hyphen(_) | :joined_to_last_choice(_) => :awkward
  }
}

// Whether this is a reason for a box not to be marked as fitting.
pub spec fn Problem.is_misfit(self) -> Bool {
  @kind() is :overflow | :unmeasured or self is :stray_sign(_) | :parted_question
}

pub fn Problem.advice(self) -> Text {
  match self {
    :over_limit(boxes, name, limit) => "It needs {boxes} boxes, and {name} allows {limit}. Shorten it, or remove any [page] that it can do without."
    :wide_word(word, over) =>
      "“{word}” is {over} px too wide for a line, and a word is never split."
    :wide_choice(choice, over) => "The choice “{choice}” is {over} px too wide for its line."
    :tall_question(opening, lines, choices, room) =>
      tall_question_advice(opening, lines, choices, room)
    :parted_question => "A [page] would part the question from its choices. Move it or remove it."
    :bad_box_row(line) => "Line {line} of the boxes can't be read, so it could be for this message. Mend it or remove it."
    :nameless_row(line) => "Line {line} of the placeholders has no name before an “=”, so it could be for any of them. Mend it or remove it."
    :unknown_placeholder(name) => "\{{name}} has no values. Add it under Placeholders."
    :unmeasured_value(name, example) => "\{{name}} can hold letters that have no width, such as “{name_of(example)}”. They're listed under Letter widths."
    :missing_widths(letters) => missing_widths_advice(letters)
    :stray_sign(sign) =>
      "A “{sign}” doesn't begin a whole code. Finish it, or write \\{sign} for the sign itself."
    :unopened_color(tag) => "</{tag}> doesn't match the color that's open there."
    :unclosed_color(color) =>
      "{Piece.open(color).written()} is never closed, so it runs to the end of the message."
    :piled_colors => "This message has more than {most_open_colors} colors open at once, so it's left as it was pasted. Close each <color> with </color>, write any other code in [square brackets], and leave a blank line between messages."
    :split_clause(before, after) => "A box has to end mid-clause, between “{before}” and “{after}”. Shorten the sentence, or give it a pause."
    :question_scrap(words) => "The choices come up under just “{words}”. Shorten what comes before, or put a [page] there to accept the break."
    :old_hyphen(word) =>
      "An old break came after “{word}”, and is now a space. Join the word up if it was split."
    :joined_to_last_choice(words) =>
      "“{words}” was joined to the last choice. A blank line above it would begin a new message."
  }
}

// A line that was never translated has dozens of such letters.
const most_named = 12

fn missing_widths_advice(letters: [Char]) -> Text {
  var names = letters.first_items(most_named).map(letter => "“{name_of(letter)}”").join(", ")
  if letters.size > most_named {
    names += " and {(letters.size - most_named).with_commas()} more"
  }

  "There's no width for {names}. Add to the letter widths, or change the text."
}

fn tall_question_advice(opening: Str, lines: Int, choices: Int, room: Int) -> Text {
  needed = (lines + choices).with_noun("line", "lines")
  if choices > room or (choices == room and lines > 0) {
    return "The question and its choices take {needed}, and a box has {room}. Offer fewer choices."
  }

  "The question and its choices take {needed}, and a box has {room}. Cut the question to {(room - choices).with_noun("line", "lines")}."
    + " It was taken to begin at “{opening}”, and a [page] can mark a later start."
}

// These go before a message's other problems, which may only come of its having the wrong box.
pub fn kind_problems(kind: BoxKind, boxes: Int) -> List<Problem> {
  var problems = List<Problem>()
  if kind.limit is some(limit) and boxes > limit {
    problems.push(:over_limit(boxes, kind.name, limit))
  }

  if kind.bad_line is some(line) { problems.push(:bad_box_row(line)) }
  problems
}

// Each problem is listed once, and the worst come first. The old texts are the message's own and
// each choice's, as they were pasted.
pub fn problems_in(
  old_texts: [List<Token>],
  under_choices: [Word],
  boxes: [Contents],
  frame: Frame,
  ruler: Ruler,
) -> List<Problem> {
  claim (any problem in result { problem.is_misfit() })
    == any box in boxes { not box.deserves_mark(frame, ruler) }
  claim every problem in result { Int(result[0].kind()) <= Int(problem.kind()) }
  claim if ends_in_scrap(boxes) { result.size > 0 }

  pieces = boxes.flat_map(box => box.spaced_pieces())
  misfits = boxes.flat_map(box => size_problems(box, frame, ruler)) + unknowns(pieces, ruler)
  prove (every piece in pieces { ruler.covers(piece) })
    == every box in boxes { box.is_measurable(ruler) }
  prove misfits.is_empty() or misfits[0].is_misfit()

  found = misfits
    + color_problems(pieces)
    + split_clauses(boxes)
    + question_scraps(boxes)
    + old_texts.flat_map(text => old_hyphens(text))
    + joined_words(under_choices)

  prove (any problem in found { problem.is_misfit() })
    == any box in boxes { not box.deserves_mark(frame, ruler) }
  Set.of(found).keys().sorted_by(problem => Int(problem.kind()))
}

fn size_problems(box: Contents, frame: Frame, ruler: Ruler) -> List<Problem> {
  claim every problem in result { problem.is_misfit() }
  claim if box.is_measurable(ruler) { result.is_empty() == box.deserves_mark(frame, ruler) }

  var problems = List<Problem>()
  for at, line in box.lines {
    invariant if box.is_measurable(ruler) {
      problems.is_empty() == every i in 0..at { is_always_within(box.lines[i], frame.width, ruler) }
    }

    over = excess(line, frame.width, ruler)
    if over > 0 { problems.push(:wide_word(quoted(line), over)) }
  }

  spec do_lines_fit = problems.is_empty()
  room = frame.width - frame.choice_indent
  for at, choice in box.choices {
    invariant if box.is_measurable(ruler) {
      problems.is_empty()
        == (do_lines_fit and every i in 0..at { is_always_within(box.choices[i], room, ruler) })
    }

    over = excess(choice, room, ruler)
    if over > 0 { problems.push(:wide_choice(quoted(choice), over)) }
  }

  if box.lines.size + box.choices.size > frame.lines {
    // A box only has too many lines when it holds nothing but a question and its choices.
    opening = quoted(box.lines.flatten().filter(word => word.is_visible()).first_items(3))
    problems.push(:tall_question(opening, box.lines.size, box.choices.size, frame.lines))
  }

  if box.parts_question() { problems.push(:parted_question) }
  problems
}

fn unknowns(pieces: [Piece], ruler: Ruler) -> List<Problem> {
  claim every problem in result { problem.is_misfit() }
  claim result.is_empty() == every piece in pieces { ruler.covers(piece) }

  var problems = List<Problem>(), letters = List<Char>()
  for at, piece in pieces {
    invariant (problems.is_empty() and every letter in letters { ruler.font.has(letter) })
      == every i in 0..at { ruler.covers(pieces[i]) }

    if ruler.knows(piece) { continue }
    match piece {
      :letter(letter) => letters.push(letter)
      :stray(sign) => problems.push(:stray_sign(sign))
      :placeholder(name) => problems.append(placeholder_problems(name, ruler))
      :open(_) | :close(_) | :code(_) => {}
    }
  }

  missing = Set.of(letters).keys().filter(letter => not ruler.font.has(letter))
  if not missing.is_empty() { problems.push(:missing_widths(missing)) }
  problems
}

// A name may hold thousands of letters, which are too many to list in each message.
fn placeholder_problems(name: Str, ruler: Ruler) -> List<Problem> {
  claim every problem in result { problem.is_misfit() }
  claim result.is_empty() == ruler.knows(:placeholder(name))

  var problems = List<Problem>()
  if ruler.nameless_row is some(line) { problems.push(:nameless_row(line)) }
  allowed = ruler.placeholders.get(name) else return problems + [Problem.unknown_placeholder(name)]
  for rule in allowed {
    if rule.letters().first_where(letter => not ruler.font.has(letter)) is some(letter) {
      return problems + [Problem.unmeasured_value(name, letter)]
    }
  }

  problems
}

fn color_problems(pieces: [Piece]) -> List<Problem> {
  claim every problem in result { not problem.is_misfit() }

  var problems = List<Problem>(), open = List<Color>()
  for piece in pieces {
    if piece is :close(tag) and open.last()?.tag != tag { problems.push(:unopened_color(tag)) }
    follow(edit open, piece)
  }

  problems + open.map(color => Problem.unclosed_color(color))
}

fn split_clauses(boxes: [Contents]) -> List<Problem> {
  claim every problem in result { not problem.is_misfit() }

  var problems = List<Problem>()
  for at in 1..boxes.size {
    if boxes[at - 1].pause.is_natural { continue }
    (before, after) = (boxes[at - 1].words(), boxes[at].words())
    problems.push(:split_clause(quoted(before.last_items(1)), quoted(after.first_items(1))))
  }

  problems
}

// The end of a sentence is a guess, so a word or two may be only the end of the question.
fn question_scraps(boxes: [Contents]) -> List<Problem> {
  claim every problem in result { not problem.is_misfit() }
  claim (result.size > 0) == ends_in_scrap(boxes)

  [.., before, last] = boxes else return []
  if last.choices.is_empty() or before.pause is :page { return [] }
  words = last.lines.flat_map(line => line).filter(word => word.is_visible())
  if words.size is 1 | 2 { [:question_scrap(quoted(words))] } else { [] }
}

// Nobody can tell "moun-" + "tain" from "well-" + "known", so a person has to look.
fn old_hyphens(tokens: [Token]) -> List<Problem> {
  claim every problem in result { not problem.is_misfit() }

  var problems = List<Problem>()
  lines = tokens.split_where(token => token is :line_break | :box_break)
  for line in lines[..lines.size - 1] {
    word = quoted(words_of(line).last_items(1))
    if word.size > 1 and word.ends_with("-") and not word.ends_with("--") {
      problems.push(:old_hyphen(word))
    }
  }

  problems
}

// Words under the last choice may have been meant as a new message, but codes alone weren't.
fn joined_words(under_choices: [Word]) -> List<Problem> {
  claim every problem in result { not problem.is_misfit() }

  words = under_choices.filter(word => word.is_visible())
  if words.is_empty() { [] } else { [:joined_to_last_choice(quoted(words))] }
}
