// What the page says to do about each problem.
import ./box_kind { BoxKind }
import ./colors { most_open_colors }
import ./font { name_of }
import ./markup { Piece }
import ./problems { Problem, Severity }

// A problem as the editor is told of it.
pub data Note { severity: Severity, advice: Text }

pub fn note_on(problem: Problem, kind: BoxKind) -> Note {
  advice = if kind.keeps_breaks { kept_advice(problem) } else { usual_advice(problem) }
  Note { severity: problem.severity(), advice }
}

// Where the breaks are the writer's own, some problems are mended by changing those.
fn kept_advice(problem: Problem) -> Text {
  match problem {
    :over_limit(boxes, name, limit) => "It needs {boxes} boxes, and {name} allows {limit}. Its breaks are kept, so remove a [box] or a [page]."
    :wide_line(line, over) => "The line “{line}” is {over} px too wide. Shorten it, or add a break."
    :tall_box(opening, lines, 0, room) => "The box that begins “{opening}” takes {lines} lines, and a box has {room}. Cut some, or add a [box]."
    :tall_box(_, lines, choices, room) => "The last box takes {lines + choices} lines with its choices, and a box has {room}. Cut some lines or choices."
    :question_scrap(words) => "The choices come up under just “{words}”. Remove the [box] before that, or make it a [page] to accept the break."
    else => usual_advice(problem)
  }
}

fn usual_advice(problem: Problem) -> Text {
  match problem {
    :over_limit(boxes, name, limit) => "It needs {boxes} boxes, and {name} allows {limit}. Shorten it, or remove any [page] that it can do without."
    // A poured line is only too wide when it has just one word.
    :wide_line(word, over) =>
      "“{word}” is {over} px too wide for a line, and a word is never split."
    :wide_choice(choice, over) => "The choice “{choice}” is {over} px too wide for its line."
    // A poured box is only too tall when it holds nothing but a question and its choices.
    :tall_box(opening, lines, choices, room) => tall_question_advice(opening, lines, choices, room)
    :parted_question => "A [page] would part the question from its choices. Move it or remove it."
    :bad_box_row(line) => "Line {line} of the boxes can't be read, so it could be for this message. Mend it or remove it."
    :nameless_row(line) => "Line {line} of the placeholders has no name before an “=”, so it could be for any of them. Mend it or remove it."
    :unknown_placeholder(name) => "\{{name}} has no values. Add it under Placeholders."
    :unmeasured_value(name, example) => "\{{name}} can hold letters that have no width, such as “{name_of(example)}”. They're listed under Letter widths."
    :missing_widths(letters) => missing_widths_advice(letters)
    :stray_sign(sign) =>
      "A “{sign}” doesn't begin a whole code. Finish it, or write \\{sign} for the sign itself."
    :name_code(code) => "“{code}” is a game's code, so its width isn't known. Make a placeholder of it, since a second backslash would make it plain letters."
    :unopened_color(tag) => "</{tag}> doesn't match the color that's open there."
    :unclosed_color(color) =>
      "{Piece.open(color).written()} is never closed, so it runs to the end of the message."
    :piled_colors => "This message has more than {most_open_colors} colors open at once, so it's left as it was pasted. Close each <color> with </color>, write any other code in [square brackets], and leave a blank line between messages."
    :split_clause(before, after) => "A box has to end mid-clause, between “{before}” and “{after}”. Shorten the sentence, or give it a pause."
    :dropped_box(opening) => "A [box] was taken out, since it's inside the question, which was taken to begin at “{opening}”. A [page] there keeps the break."
    :question_scrap(words) => "The choices come up under just “{words}”. Shorten what comes before, or put a [page] there to accept the break."
    :old_hyphen(word) =>
      "An old break came after “{word}”, and is now a space. Join the word up if it was split."
    :joined_to_last_choice(words) =>
      "“{words}” was joined to the last choice. A blank line above it would begin a new message."
  }
}

// A line that was never translated has dozens of such letters.
const most_named = 12

fn missing_widths_advice(letters: [Char]) -> Text {
  var names = letters.first_items(most_named).map(letter => "“{name_of(letter)}”").join(", ")
  if letters.size > most_named {
    names += " and {(letters.size - most_named).with_commas()} more"
  }

  "There's no width for {names}. Add to the letter widths, or change the text."
}

fn tall_question_advice(opening: Str, lines: Int, choices: Int, room: Int) -> Text {
  needed = (lines + choices).with_noun("line", "lines")
  if choices > room or (choices == room and lines > 0) {
    return "The question and its choices take {needed}, and a box has {room}. Offer fewer choices."
  }

  "The question and its choices take {needed}, and a box has {room}. Cut the question to {(room - choices).with_noun("line", "lines")}."
    + " It was taken to begin at “{opening}”, and a [page] can mark a later start."
}
