// The parts from which playthrough.tests draws its scripts and its tables of boxes.

pub table Bit | text: Str {
  short       | "a "
  word        | "river "
  comma       | "well, "
  stop        | "Now. "
  glued       | "un"
  hero        | `{hero} `
  code        | "[wait 5]"
  lone_code   | " [face sad] "
  sign        | `\@ `
  line        | "[br]"
  box         | " [box] "
  page        | "[page]"
}

pub type Step = bit(Bit) | red | gold | close
pub type Width = Int where 32 <= it <= 140
pub type Lines = Int where 1 <= it <= 4

// The colors that the steps leave open run on through the ending.
pub fn script_of(steps: [Step], ending: Str = "") -> Text {
  var text = "So ", open = List<Text>()
  for step in steps {
    match step {
      :bit(bit) => text += bit.text
      :red | :gold => {
        open.push(if step is :red { "red" } else { "gold" })
        text += "<{open[open.size - 1]}>"
      }
      :close => if open.pop() is some(tag) { text += "</{tag}>" }
    }
  }

  text += ending
  for tag in reverse open { text += "</{tag}>" }
  text
}

// What a question, a remark or a choice can begin with.
pub table Opening | text: Str {
  plain           | "Yes"
  colored         | "<red>Yes</red>"
  nested          | "<gold><red>Y</red>es</gold>"
  hero            | `{hero}`
  lit_hero        | `<gold>{hero}</gold>`
  code            | "[face sad] Yes"
}

// What can come in the middle of a sentence. Many look like its end.
pub table Middle | text: Str {
  word           | " river"
  comma          | ", well"
  clause         | " but"
  hero           | ` {hero}`
  colored        | " <red>a river</red>"
  title          | " St. Ned"
  initial        | " Sir N. Yew"
  hesitation     | "... Ned"
  outburst       | "! so"
  either         | "? or"
  wait           | " [wait 5] so"
  line           | "\nso"
  box            | "\n[box]\nSo"
}

pub table Mark | text: Str {
  plain        | "?"
  loud         | "?!"
  trailing     | "...?"
  spaced       | " ?"
  colored      | "<red>?</red>"
  code         | "? [menu 2]"
  symbol       | `?{hero}`
  run_on       | "?...so"
  aside        | "?(Y/N)"
}

pub type Middles = List<Middle> where it.size <= 4
pub type Remarks = List<Opening> where it.size <= 2
pub data Choice { opening: Opening, is_long: Bool }
pub type Choices = List<Choice> where 1 <= it.size <= 3

// With no mark, nothing is asked outright, and the last sentence is the question.
pub data Question {
  opening: Opening,
  middles: Middles,
  mark: Mark?,
  remarks: Remarks,
  choices: Choices,
}

pub fn Question.source(self) -> Text {
  var text = @opening.text + @middles.map(middle => "{middle.text}").join("")
  if @mark is some(mark) {
    text += mark.text
    for remark in @remarks { text += " {remark.text} river." }
  } else {
    text += " now."
  }

  for choice in @choices {
    text += "\n> {choice.opening.text}{if choice.is_long { ", a river" } else { "" }}"
  }

  text
}

// A line that can come between a choice and the question or choice above it.
pub table Filler | text: Str {
  blank          | ""
  comment        | "// note"
  code           | "[goto 3]"
  codes          | " [wait 5] <red></red>[end]"
  line           | `\n`
  box            | "[box]"
  page           | "[page]"
}

// A line that can come directly under a choice, and the words that it adds.
pub table Runover | text: Str                   | words: Str {
  plain           | "river now"                 | " river now"
  colored         | "[face sad]<red>well</red>" | " well"
  hero            | `{hero}`                    | ` {hero}`
  sign            | `\@`                        | " @"
  comment         | "// note"                   | ""
  code            | "[goto 3]"                  | ""
  box             | "[box]"                     | ""
  page            | "[page]"                    | ""
}

pub type Fillers = List<Filler> where it.size <= 4
pub type Runovers = List<Runover> where it.size <= 3
pub data Answer { above: Fillers, opening: Opening, under: Runovers }
pub type Answers = List<Answer> where it.size <= 3
pub data Exchange { has_heading: Bool, answers: Answers }
pub type Exchanges = List<Exchange> where it.size <= 3

pub fn Exchange.source(self) -> Text {
  var text = if @has_heading { "@inn\n" } else { "" }
  text += "[face sad]\nSo. Stay or go?"
  for answer in @answers {
    for filler in answer.above { text += "\n{filler.text}" }
    text += "\n> {answer.opening.text}"
    for runover in answer.under { text += "\n{runover.text}" }
  }

  text
}

pub table AnyLine | text: Str {
  blank           | ""
  heading         | "@inn"
  comment         | "// note"
  sentence        | "So well."
  question        | "Stay or go?"
  choice          | "> Yes"
  bare_choice     | ">"
  red_choice      | "><red>Yes"
  hero_choice     | `> {hero}`
  code            | "[goto 3]"
  wait            | "[wait 5]"
  red             | "<red>"
  end_red         | "</red>"
  box             | "[box]"
  page            | "[page]"
}

pub fn script_of_lines(lines: [AnyLine]) -> Text { lines.map(line => "{line.text}").join("\n") }

// A row's patterns, and which of two messages they're for: "@inn_1 Marta", or "@inn_2".
pub table Audience | text: Str      | has_first: Bool | has_second: Bool {
  marta            | "Pip | M*a"    | true            | false
  any_speaker      | "*"            | true            | false
  second           | "@*_2"         | false           | true
  both             | "Marta|@inn_*" | true            | true
  nobody           | "marta | @inn" | false           | false
}

pub type SmallLimit = Int where 1 <= it <= 4

pub data TableRow {
  width: Width,
  lines: Lines,
  limit: SmallLimit?,
  keeps: Bool,
  audience: Audience,
  flaw: Flaw,
}

pub type TableRows = List<TableRow> where it.size <= 3

// Most rows are good, or few boxes would ever be marked.
pub type Flaw = Int where 0 <= it <= 7

pub fn TableRow.is_bad(self) -> Bool { @flaw == 7 }

pub fn TableRow.source(self) -> Text {
  most = if @limit is some(limit) { ", max {limit}" } else { "" }
  keep = if @keeps { ", keep" } else { "" }
  "row = {@width} {if @is_bad() { "by" } else { "x" }} {@lines}{most}{keep} for {@audience.text}"
}
