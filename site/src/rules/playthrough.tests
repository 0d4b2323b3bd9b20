// Plays fitted scripts as a game would, and checks the brief's rules on what a player would see.
// The player below reads only the finished text, and shares no code with the fitter.
import ./box_table { read_boxes }
import ./excerpt { Excerpt }
import ./helpers { ruler_of }
import ./layout { Frame }
import ./report { Report, fit_script }
import ./rewrites { rewrites_in }

const widths = "il.,! 2\nabcdefghknorstuvy?@>(/) 5\nmwYSN 8\nspace 3"
const placeholders = "hero = lil | up to 3 of i m"

fn letter_width(letter: Char) -> Int {
  if letter == ' ' {
    3
  } else if "il.,!".char_list().has(letter) {
    2
  } else if "mwYSN".char_list().has(letter) {
    8
  } else {
    5
  }
}

table Bit   | text: Str {
  short     | "a "
  word      | "river "
  comma     | "well, "
  stop      | "Now. "
  glued     | "un"
  hero      | `{hero} `
  code      | "[wait 5]"
  lone_code | " [face sad] "
  sign      | `\@ `
  line      | "[br]"
  box       | " [box] "
  page      | "[page]"
}

type Step = bit(Bit) | red | gold | close
type Width = Int where 32 <= it <= 140
type Lines = Int where 1 <= it <= 4

// The colors that the steps leave open run on through the ending.
fn script_of(steps: [Step], ending: Str = "") -> Text {
  var text = "So ", open = List<Text>()
  for step in steps {
    match step {
      :bit(bit) => text += bit.text
      :red | :gold => {
        open.push(if step is :red { "red" } else { "gold" })
        text += "<{open[open.size - 1]}>"
      }
      :close => if open.pop() is some(tag) { text += "</{tag}>" }
    }
  }

  text += ending
  for tag in reverse open { text += "</{tag}>" }
  text
}

// Each letter or code that the game comes to, with the colors that are open there.
data Played { marks: List<(Text, List<Text>)> = [], words: List<Text> = [], open: List<Text> = [] }

fn play(text: Str) -> Played {
  var played = Played {}, shown = ""
  var rest =
    text.replace("[br]", " ").replace(`\n`, " ").replace("[box]", " ").replace("\n> ", "\n")
  while not rest.is_empty() {
    first = rest.first_chars(1)
    mark = match first {
      "<" => rest.cut('>').0 + ">"
      "[" => rest.cut(']').0 + "]"
      "\\" => rest.first_chars(2)
      else => "{first}"
    }

    rest = "{rest[mark.size..]}"
    if mark.starts_with("</") {
      expect played.open.pop() == mark.replace("/", "")
    } else if mark.starts_with("<") {
      played.open.push(mark)
    } else if mark.is_blank() {
      shown += " "
    } else {
      letter = mark.trim_prefix("\\")
      played.marks.push((letter, if mark.starts_with("[") { [] } else { played.open }))
      shown += if mark == "[page]" { " " } else if mark.starts_with("[") { "" } else { letter }
    }
  }

  played.words = shown.words().list().map(word => "{word}")
  played
}

fn boxes_in(output: Str) -> List<Text> {
  output.replace("[page]\n", "[box]\n").split_text("[box]\n").map(box => "{box}")
}

// A row by itself may have only one end of a color, so its colors are read as plain codes.
fn words_in_row(row: Str) -> List<Text> {
  play(row.trim_prefix("> ").replace("<", "[").replace(">", "]").replace(`{hero}`, "mmm")).words
}

fn row_width(row: Str) -> Int {
  words_in_row(row).join(" ").char_list().sum(letter_width)
    + if row.starts_with(">") { 6 } else { 0 }
}

fn most_colors_open(source: Str) -> Int {
  var open = 0, most = 0
  for tag in source.split('<').list()[1..] {
    open = if tag.starts_with("/") { max(open - 1, 0) } else { open + 1 }
    most = max(most, open)
  }

  most
}

// `asked` is the question and its choices, as they're written at the end of the source.
fn check_playthrough(source: Str, asked: Str, width: Width, lines: Lines) {
  (frame, ruler) = (Frame { width, lines, choice_indent: 6 }, ruler_of(widths, placeholders))
  report = fit_script(source, frame, ruler)
  output = report.script()
  expect play(output) == play(source)
  expect fit_script(output, frame, ruler).script() == output
  if most_colors_open(source) > 100 {
    expect report.messages[0].boxes == []
    return
  }

  boxes = boxes_in(output)
  for at, box in report.messages[0].boxes {
    expect play(boxes[at]).open == []
    rows = boxes[at].lines()
    holds = rows.size <= lines and rows.all(row => row_width(row) <= width)
    expect box.fits == holds

    // Nothing is turned down but a word or a choice that's too wide, or a question.
    for row in rows {
      if row_width(row) > width { expect words_in_row(row).size == 1 or row.starts_with(">") }
    }

    if rows.size > lines { expect play(boxes[at]).words == play(asked).words }
  }

  last_box = boxes[boxes.size - 1]
  expect play(last_box).words.ends_with(play(asked).words)
  expect choices_in(last_box) == choices_in(asked)
}

fn choices_in(text: Str) -> List<List<Text>> {
  text.lines().filter(row => row.starts_with(">")).map(words_in_row)
}

test "a player sees the same words and colors, in boxes that hold them" (
  steps: List<Step>,
  has_choices: Bool,
  width: Width,
  lines: Lines,
) {
  asked = if has_choices { "Stay or go?\n> Yes\n> No" } else { "" }
  source = script_of(steps) + if has_choices { " end. {asked}" } else { "" }
  check_playthrough(source, asked, width, lines)
}

test "a player sees the same words and colors on either side of the limit on open colors" {
  asked = "Stay or go?\n> Yes\n> No"
  steps = List.filled(each(100, 101), Step.red)
  check_playthrough(script_of(steps, ending: " end. {asked}"), asked, 80, 3)
}

// What a question, a remark or a choice can begin with.
table Opening | text: Str {
  plain       | "Yes"
  colored     | "<red>Yes</red>"
  nested      | "<gold><red>Y</red>es</gold>"
  hero        | `{hero}`
  lit_hero    | `<gold>{hero}</gold>`
  code        | "[face sad] Yes"
}

// What can come in the middle of a sentence. Many look like its end.
table Middle | text: Str {
  word       | " river"
  comma      | ", well"
  clause     | " but"
  hero       | ` {hero}`
  colored    | " <red>a river</red>"
  title      | " St. Ned"
  initial    | " Sir N. Yew"
  hesitation | "... Ned"
  outburst   | "! so"
  either     | "? or"
  wait       | " [wait 5] so"
  line       | "\nso"
  box        | "\n[box]\nSo"
}

table Mark | text: Str {
  plain    | "?"
  loud     | "?!"
  trailing | "...?"
  spaced   | " ?"
  colored  | "<red>?</red>"
  code     | "? [menu 2]"
  symbol   | `?{hero}`
  run_on   | "?...so"
  aside    | "?(Y/N)"
}

type Middles = List<Middle> where it.size <= 4
type Remarks = List<Opening> where it.size <= 2
data Choice { opening: Opening, is_long: Bool }
type Choices = List<Choice> where 1 <= it.size <= 3

// With no mark, nothing is asked outright, and the last sentence is the question.
data Question {
  opening: Opening,
  middles: Middles,
  mark: Mark?,
  remarks: Remarks,
  choices: Choices,
}

fn Question.source(self) -> Text {
  var text = @opening.text + @middles.map(middle => "{middle.text}").join("")
  if @mark is some(mark) {
    text += mark.text
    for remark in @remarks { text += " {remark.text} river." }
  } else {
    text += " now."
  }

  for choice in @choices {
    text += "\n> {choice.opening.text}{if choice.is_long { ", a river" } else { "" }}"
  }

  text
}

test "any question is kept whole with its choices, in the colors that run through them" (
  steps: List<Step>,
  question: Question,
  width: Width,
  lines: Lines,
) {
  asked = question.source()

  // An earlier question mark would be taken for the question, if this has none of its own.
  before = each(
    " end. ",
    " end![box]",
    " end[page]",
    if question.mark is none { " end?[page]" } else { " end? " },
  )
  check_playthrough(script_of(steps, ending: before + asked), asked, width, lines)
}

// A line that can come between a choice and the question or choice above it.
table Filler | text: Str {
  blank      | ""
  comment    | "// note"
  code       | "[goto 3]"
  codes      | " [wait 5] <red></red>[end]"
  line       | `\n`
  box        | "[box]"
  page       | "[page]"
}

// A line that can come directly under a choice, and the words that it adds.
table Runover | text: Str                   | words: Str {
  plain       | "river now"                 | " river now"
  colored     | "[face sad]<red>well</red>" | " well"
  hero        | `{hero}`                    | ` {hero}`
  sign        | `\@`                        | " @"
  comment     | "// note"                   | ""
  code        | "[goto 3]"                  | ""
  box         | "[box]"                     | ""
  page        | "[page]"                    | ""
}

type Fillers = List<Filler> where it.size <= 4
type Runovers = List<Runover> where it.size <= 3
data Answer { above: Fillers, opening: Opening, under: Runovers }
type Answers = List<Answer> where it.size <= 3
data Exchange { has_heading: Bool, answers: Answers }
type Exchanges = List<Exchange> where it.size <= 3

fn Exchange.source(self) -> Text {
  var text = if @has_heading { "@inn\n" } else { "" }
  text += "[face sad]\nSo. Stay or go?"
  for answer in @answers {
    for filler in answer.above { text += "\n{filler.text}" }
    text += "\n> {answer.opening.text}"
    for runover in answer.under { text += "\n{runover.text}" }
  }

  text
}

fn without_comments(script: Str) -> Text {
  script.lines().filter(line => not line.starts_with("//")).join("\n")
}

test "a question is offered with all of its choices, whatever lies among them" (
  exchanges: Exchanges,
  width: Width,
  lines: Lines,
) {
  source = exchanges.map(exchange => exchange.source()).join("\n\n")
  (frame, ruler) = (Frame { width, lines, choice_indent: 6 }, ruler_of(widths, placeholders))
  report = fit_script(source, frame, ruler)
  output = report.script()
  expect play(without_comments(output)) == play(without_comments(source))
  expect fit_script(output, frame, ruler).script() == output

  // The game is given one message for each question, and Rewrite opens all that was written of it.
  messages = without_comments(output).split_text("\n\n").list()
  expect report.messages.size == exchanges.size
  for at, exchange in exchanges {
    expect without_comments(Excerpt.of(source, report.messages[at].message).text())
      == without_comments(exchange.source())

    if exchange.answers.is_empty() { continue }

    // A [page] among the choices stays inside its row, for the editor to move.
    rows = messages[at].lines()
    boxes = rows.split_where(row => row is "[box]" | "[page]")
    last_box = boxes[boxes.size - 1].join("\n")
    shown = last_box.split_text("\n>").list().map(part => play(part).words.join(" "))
    expect shown[0].ends_with("Stay or go?")
    expect shown[1..] == exchange.answers.map(
      answer => play(answer.opening.text).words[0] + answer.under.map(it => "{it.words}").join("")
    )
  }
}

table AnyLine | text: Str {
  blank       | ""
  heading     | "@inn"
  comment     | "// note"
  sentence    | "So well."
  question    | "Stay or go?"
  choice      | "> Yes"
  bare_choice | ">"
  red_choice  | "><red>Yes"
  hero_choice | `> {hero}`
  code        | "[goto 3]"
  wait        | "[wait 5]"
  red         | "<red>"
  end_red     | "</red>"
  box         | "[box]"
  page        | "[page]"
}

// What the game comes to, in order. Colors are left out, since each box closes and reopens them.
fn marks_in(script: Str) -> List<Text> {
  text = without_comments("\n{script}\n").replace("<red>", "").replace("</red>", "")
  play(text.replace("\n>", "\n*")).marks.map(mark => mark.0)
}

test "whatever the order of a script's lines, nothing is lost, and a second fit changes nothing" (
  script: List<AnyLine>,
  width: Width,
  lines: Lines,
) {
  source = script.map(line => "{line.text}").join("\n")
  (frame, ruler) = (Frame { width, lines, choice_indent: 6 }, ruler_of(widths, placeholders))
  output = fit_script(source, frame, ruler).script()
  expect marks_in(output) == marks_in(source)
  expect fit_script(output, frame, ruler).script() == output
}

// A row's patterns, and which of two messages they're for: "@inn_1 Marta", or "@inn_2".
table Audience | text: Str      | has_first: Bool | has_second: Bool {
  marta        | "Pip | M*a"    | true            | false
  any_speaker  | "*"            | true            | false
  second       | "@*_2"         | false           | true
  both         | "Marta|@inn_*" | true            | true
  nobody       | "marta | @inn" | false           | false
}

type SmallLimit = Int where 1 <= it <= 4

data TableRow {
  width: Width,
  lines: Lines,
  limit: SmallLimit?,
  keeps: Bool,
  audience: Audience,
  flaw: Flaw,
}

type TableRows = List<TableRow> where it.size <= 3

// Most rows are good, or few boxes would ever be marked.
type Flaw = Int where 0 <= it <= 7

fn TableRow.is_bad(self) -> Bool { @flaw == 7 }

fn TableRow.source(self) -> Text {
  most = if @limit is some(limit) { ", max {limit}" } else { "" }
  keep = if @keeps { ", keep" } else { "" }
  "row = {@width} {if @is_bad() { "by" } else { "x" }} {@lines}{most}{keep} for {@audience.text}"
}

// The words on each line of each box, leaving out the lines and boxes that show nothing.
fn shape_of(text: Str) -> List<List<List<Text>>> {
  var shape = List<List<List<Text>>>()
  for box in text.replace("[page]", "[box]").split_text("[box]") {
    rows = box.replace("[br]", "\n").lines().map(words_in_row).filter(row => not row.is_empty())
    if not rows.is_empty() { shape.push(rows) }
  }

  shape
}

test "whatever the boxes' table says, nothing is lost, and each mark is true of its own box" (
  steps: List<Step>,
  has_choices: Bool,
  table: TableRows,
) {
  asked = if has_choices { "Stay or go?\n> Yes\n> No" } else { "" }
  speech = script_of(steps, ending: " end. {asked}")
  if most_colors_open(speech) > 100 { return }
  (main, ruler) = (Frame { width: 90, lines: 3, choice_indent: 6 }, ruler_of(widths, placeholders))
  boxes = read_boxes(table.map(row => row.source()).join("\n"))
  is_first = each(true, false)
  heading = if is_first { "@inn_1 Marta\n" } else { "@inn_2\n" }
  report = fit_script(heading + speech, main, ruler, table: boxes)
  output = report.script()
  expect play(output) == play(heading + speech)
  expect fit_script(output, main, ruler, table: boxes).script() == output

  taken_at = table.find_where(
    row => not row.is_bad()
      and if is_first { row.audience.has_first } else { row.audience.has_second }
  ) else table.size
  is_in_doubt = table[..taken_at].any(row => row.is_bad())
  own = table.get(taken_at)
    else TableRow { width: 90, lines: 3, limit: none, keeps: false, audience: :both, flaw: 0 }

  if own.keeps {
    expect shape_of(output) == shape_of(heading + speech)
  } else {
    // Neither its own old breaks nor another row's keep make any difference.
    unkept = read_boxes(table.map(row => TableRow { ..row, keeps: false }.source()).join("\n"))
    unbroken = speech.replace("[br]", " ").replace("[box]", " ")
    expect fit_script(heading + unbroken, main, ruler, table: unkept).script() == output
  }

  marks = report.messages[0].boxes.map(box => box.fits)
  written = boxes_in(output.trim_prefix(heading))
  limit = own.limit.map(it => Int(it)) else marks.size
  for at, is_marked in marks {
    rows = written[at].lines()
    holds = rows.size <= own.lines and rows.all(row => row_width(row) <= own.width)
    expect is_marked == (holds and at < limit and not is_in_doubt)
    expect play(written[at]).open == []
    if rows.size > own.lines and not own.keeps {
      expect play(written[at]).words == play(asked).words
    }
  }

  last_box = written[written.size - 1]
  expect play(last_box).words.ends_with(play(asked).words)
  expect choices_in(last_box) == choices_in(asked)

  listed = rewrites_in(report).map(row => row.problem)
  if marks.size > limit {
    expect listed == ["Doesn't fit"]
  } else if is_in_doubt {
    expect listed == ["Can't measure"]
  } else if marks.has(false) {
    expect listed == ["Doesn't fit"]
  }
}

fn fit_kept(source: Str) -> Report {
  (main, ruler) = (Frame { width: 90, lines: 3, choice_indent: 6 }, ruler_of(widths, placeholders))
  table = read_boxes("sign = 90 x 3, keep for @inn")
  report = fit_script(source, main, ruler, table: table)
  expect fit_script(report.script(), main, ruler, table: table).script() == report.script()
  report
}

test "a kept message has just the writer's lines and boxes, and only a [page] leaves one empty" (
  steps: List<Step>,
) {
  source = "@inn\n" + script_of(steps)
  if most_colors_open(source) > 100 { return }
  output = fit_kept(source).script()
  expect play(output) == play(source) and shape_of(output) == shape_of(source)
  expect fit_kept(output).messages[0].old_breaks == 0

  rows = output.lines()
  for at, row in rows {
    if row is "[box]" | "[page]" or not words_in_row(row).is_empty() { continue }
    expect rows[at - 1] == "[page]" and (rows.get(at + 1) else "[page]") == "[page]"
  }
}

test "a kept question has all of its lines in one box with its choices" (
  steps: List<Step>,
  question: Question,
) {
  asked = question.source()
  speech = script_of(steps, ending: each(" end![box]", " end[page]") + asked)
  if most_colors_open(speech) > 100 { return }
  output = fit_kept("@inn\n{speech}").script()
  expect play(output) == play("@inn\n{speech}")
  expect shape_of(output) == shape_of("@inn\n{speech.replace("\n[box]\n", "\n")}")
  expect choices_in(output) == choices_in(asked)
}

test "whatever the order of a kept message's lines, nothing is lost" (script: List<AnyLine>) {
  source = "@inn\n" + script.map(line => "{line.text}").join("\n")
  report = fit_kept(source)
  expect marks_in(report.script()) == marks_in(source)
  expect report.messages.all(fitted => fitted.old_breaks >= 0)
}
