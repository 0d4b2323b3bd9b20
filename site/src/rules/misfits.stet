// The problems that keep a box from being marked as fitting.
import ./boxes { Contents, excess, is_always_within, opening_of, quoted }
import ./layout { Frame }
import ./markup { Piece }
import ./problems { Problem }
import ./ruler { Ruler }

pub fn size_problems(box: Contents, frame: Frame, ruler: Ruler) -> List<Problem> {
  claim every problem in result { problem.is_misfit() }
  claim if box.is_measurable(ruler) { result.is_empty() == box.deserves_mark(frame, ruler) }

  var problems = List<Problem>()
  for at, line in box.lines {
    invariant if box.is_measurable(ruler) {
      problems.is_empty() == every i in 0..at { is_always_within(box.lines[i], frame.width, ruler) }
    }

    over = excess(line, frame.width, ruler)
    if over > 0 { problems.push(:wide_line(quoted(line), over)) }
  }

  spec do_lines_fit = problems.is_empty()
  room = frame.width - frame.choice_indent
  for at, choice in box.choices {
    invariant if box.is_measurable(ruler) {
      problems.is_empty()
        == (do_lines_fit and every i in 0..at { is_always_within(box.choices[i], room, ruler) })
    }

    over = excess(choice, room, ruler)
    if over > 0 { problems.push(:wide_choice(quoted(choice), over)) }
  }

  if box.lines.size + box.choices.size > frame.lines {
    opening = opening_of(box.lines.flatten())
    problems.push(:tall_box(opening, box.lines.size, box.choices.size, frame.lines))
  }

  if box.parts_question() { problems.push(:parted_question) }
  problems
}

pub fn unknowns(rows: [List<Piece>], ruler: Ruler) -> List<Problem> {
  claim every problem in result { problem.is_misfit() }
  claim result.is_empty() == every row in rows {
    every piece in row { ruler.covers(piece) }
  }

  var problems = List<Problem>(), letters = List<Char>()
  for done, row in rows {
    invariant (problems.is_empty() and every letter in letters { ruler.font.has(letter) })
      == every earlier in rows[..done] {
        every piece in earlier { ruler.covers(piece) }
      }

    spec was_covered = problems.is_empty() and every letter in letters { ruler.font.has(letter) }
    for at, piece in row {
      invariant (problems.is_empty() and every letter in letters { ruler.font.has(letter) })
        == (was_covered and every i in 0..at { ruler.covers(row[i]) })

      if ruler.knows(piece) { continue }
      match piece {
        :letter(letter) => letters.push(letter)
        :stray(sign, none) => problems.push(:stray_sign(sign))
        :stray(_, some(code)) => problems.push(:name_code(code))
        :placeholder(name) => problems.append(placeholder_problems(name, ruler))
        :open(_) | :close(_) | :code(_) => {}
      }
    }
  }

  missing = Set.of(letters).keys().filter(letter => not ruler.font.has(letter))
  if not missing.is_empty() { problems.push(:missing_widths(missing)) }
  problems
}

// A name may hold thousands of letters, which are too many to list in each message.
fn placeholder_problems(name: Str, ruler: Ruler) -> List<Problem> {
  claim every problem in result { problem.is_misfit() }
  claim result.is_empty() == ruler.knows(:placeholder(name))

  var problems = List<Problem>()
  if ruler.nameless_row is some(line) { problems.push(:nameless_row(line)) }
  allowed = ruler.placeholders.get(name) else return problems + [Problem.unknown_placeholder(name)]
  for rule in allowed {
    if rule.letters().first_where(letter => not ruler.font.has(letter)) is some(letter) {
      return problems + [Problem.unmeasured_value(name, letter)]
    }
  }

  problems
}
