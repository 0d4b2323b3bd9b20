// Plays fitted scripts as a game would, and checks the brief's rules on what a player would see.
import ./box_table { read_boxes }
import ./drawn_scripts {
  AnyLine, Exchanges, Lines, Question, Step, TableRow, TableRows, Width, script_of, script_of_lines,
}
import ./excerpt { Excerpt }
import ./game {
  choices_in, most_colors_open, play, row_width, shape_of, symbols_in, without_comments,
  words_in_row, written_boxes,
}
import ./helpers { marks_in, ruler_of }
import ./layout { Frame }
import ./report { Report, fit_script }
import ./rewrites { rewrites_in }

// Fits a script with the game's tables, and checks that a second fit changes nothing.
fn fit_for_game(source: Str, width: Width = 90, lines: Lines = 3, boxes: Str = "") -> Report {
  main = Frame { width, lines, choice_indent: game.choice_indent }
  (ruler, table) = (ruler_of(game.widths, game.placeholders), read_boxes(boxes))
  report = fit_script(source, main, ruler, table: table)
  expect fit_script(report.script(), main, ruler, table: table).script() == report.script()
  report
}

// `asked` is the question and its choices, as they're written at the end of the source.
fn check_playthrough(source: Str, asked: Str, width: Width, lines: Lines) {
  report = fit_for_game(source, width: width, lines: lines)
  output = report.script()
  expect play(output) == play(source)
  if most_colors_open(source) > 100 {
    expect report.messages[0].boxes == []
    return
  }

  boxes = written_boxes(output)
  for at, box in report.messages[0].boxes {
    expect play(boxes[at]).open == []
    rows = boxes[at].lines()
    holds = rows.size <= lines and rows.all(row => row_width(row) <= width)
    expect box.fits == holds

    // Nothing is turned down but a word or a choice that's too wide, or a question.
    for row in rows {
      if row_width(row) > width { expect words_in_row(row).size == 1 or row.starts_with(">") }
    }

    if rows.size > lines { expect play(boxes[at]).words == play(asked).words }
  }

  last_box = boxes[boxes.size - 1]
  expect play(last_box).words.ends_with(play(asked).words)
  expect choices_in(last_box) == choices_in(asked)
}

test "a player sees the same words and colors, in boxes that hold them" (
  steps: List<Step>,
  has_choices: Bool,
  width: Width,
  lines: Lines,
) {
  asked = if has_choices { "Stay or go?\n> Yes\n> No" } else { "" }
  source = script_of(steps) + if has_choices { " end. {asked}" } else { "" }
  check_playthrough(source, asked, width, lines)
}

test "a player sees the same words and colors on either side of the limit on open colors" {
  asked = "Stay or go?\n> Yes\n> No"
  steps = List.filled(each(100, 101), Step.red)
  check_playthrough(script_of(steps, ending: " end. {asked}"), asked, 80, 3)
}

test "any question is kept whole with its choices, in the colors that run through them" (
  steps: List<Step>,
  question: Question,
  width: Width,
  lines: Lines,
) {
  asked = question.source()

  // An earlier question mark would be taken for the question, if this has none of its own.
  before = each(
    " end. ",
    " end![box]",
    " end[page]",
    if question.mark is none { " end?[page]" } else { " end? " },
  )
  check_playthrough(script_of(steps, ending: before + asked), asked, width, lines)
}

test "a question is offered with all of its choices, whatever lies among them" (
  exchanges: Exchanges,
  width: Width,
  lines: Lines,
) {
  source = exchanges.map(exchange => exchange.source()).join("\n\n")
  report = fit_for_game(source, width: width, lines: lines)
  output = report.script()
  expect play(without_comments(output)) == play(without_comments(source))

  // The game is given one message for each question, and Rewrite opens all that was written of it.
  messages = without_comments(output).split_text("\n\n").list()
  expect report.messages.size == exchanges.size
  for at, exchange in exchanges {
    expect without_comments(Excerpt.of(source, report.messages[at].message).text())
      == without_comments(exchange.source())

    if exchange.answers.is_empty() { continue }

    // A [page] among the choices stays inside its row, for the editor to move.
    rows = messages[at].lines()
    boxes = rows.split_where(row => row is "[box]" | "[page]")
    last_box = boxes[boxes.size - 1].join("\n")
    shown = last_box.split_text("\n>").list().map(part => play(part).words.join(" "))
    expect shown[0].ends_with("Stay or go?")
    expect shown[1..] == exchange.answers.map(
      answer => play(answer.opening.text).words[0] + answer.under.map(it => "{it.words}").join("")
    )
  }
}

test "whatever the order of a script's lines, nothing is lost, and a second fit changes nothing" (
  script: List<AnyLine>,
  width: Width,
  lines: Lines,
) {
  source = script_of_lines(script)
  output = fit_for_game(source, width: width, lines: lines).script()
  expect symbols_in(output) == symbols_in(source)
}

test "whatever the boxes' table says, nothing is lost, and each mark is true of its own box" (
  steps: List<Step>,
  has_choices: Bool,
  table: TableRows,
) {
  asked = if has_choices { "Stay or go?\n> Yes\n> No" } else { "" }
  speech = script_of(steps, ending: " end. {asked}")
  if most_colors_open(speech) > 100 { return }
  boxes = table.map(row => row.source()).join("\n")
  is_first = each(true, false)
  heading = if is_first { "@inn_1 Marta\n" } else { "@inn_2\n" }
  report = fit_for_game(heading + speech, boxes: boxes)
  output = report.script()
  expect play(output) == play(heading + speech)

  taken_at = table.find_where(
    row => not row.is_bad()
      and if is_first { row.audience.has_first } else { row.audience.has_second }
  ) else table.size
  is_in_doubt = table[..taken_at].any(row => row.is_bad())
  own = table.get(taken_at)
    else TableRow { width: 90, lines: 3, limit: none, keeps: false, audience: :both, flaw: 0 }

  if own.keeps {
    expect shape_of(output) == shape_of(heading + speech)
  } else {
    // Neither its own old breaks nor another row's keep make any difference.
    unkept = table.map(row => TableRow { ..row, keeps: false }.source()).join("\n")
    unbroken = speech.replace("[br]", " ").replace("[box]", " ")
    expect fit_for_game(heading + unbroken, boxes: unkept).script() == output
  }

  marks = marks_in(report)
  written = written_boxes(output.trim_prefix(heading))
  limit = own.limit.map(it => Int(it)) else marks.size
  for at, is_marked in marks {
    rows = written[at].lines()
    holds = rows.size <= own.lines and rows.all(row => row_width(row) <= own.width)
    expect is_marked == (holds and at < limit and not is_in_doubt)
    expect play(written[at]).open == []
    if rows.size > own.lines and not own.keeps {
      expect play(written[at]).words == play(asked).words
    }
  }

  last_box = written[written.size - 1]
  expect play(last_box).words.ends_with(play(asked).words)
  expect choices_in(last_box) == choices_in(asked)

  listed = rewrites_in(report).map(row => row.problem)
  if marks.size > limit {
    expect listed == ["Doesn't fit"]
  } else if is_in_doubt {
    expect listed == ["Can't measure"]
  } else if marks.has(false) {
    expect listed == ["Doesn't fit"]
  }
}

fn fit_kept(source: Str) -> Report { fit_for_game(source, boxes: "sign = 90 x 3, keep for @inn") }

test "a kept message has just the writer's lines and boxes, and only a [page] leaves one empty" (
  steps: List<Step>,
) {
  source = "@inn\n" + script_of(steps)
  if most_colors_open(source) > 100 { return }
  output = fit_kept(source).script()
  expect play(output) == play(source) and shape_of(output) == shape_of(source)
  expect fit_kept(output).messages[0].old_breaks == 0

  rows = output.lines()
  for at, row in rows {
    if row is "[box]" | "[page]" or not words_in_row(row).is_empty() { continue }
    expect rows[at - 1] == "[page]" and (rows.get(at + 1) else "[page]") == "[page]"
  }
}

test "a kept question has all of its lines in one box with its choices" (
  steps: List<Step>,
  question: Question,
) {
  asked = question.source()
  speech = script_of(steps, ending: each(" end![box]", " end[page]") + asked)
  if most_colors_open(speech) > 100 { return }
  output = fit_kept("@inn\n{speech}").script()
  expect play(output) == play("@inn\n{speech}")
  expect shape_of(output) == shape_of("@inn\n{speech.replace("\n[box]\n", "\n")}")
  expect choices_in(output) == choices_in(asked)
}

test "whatever the order of a kept message's lines, nothing is lost" (script: List<AnyLine>) {
  source = "@inn\n" + script_of_lines(script)
  report = fit_kept(source)
  expect symbols_in(report.script()) == symbols_in(source)
  expect report.messages.all(fitted => fitted.old_breaks >= 0)
}
