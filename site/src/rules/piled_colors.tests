// Scripts in which a message has too many colors open to be fitted.
import ./helpers { fit_as_sample }
import ./rewrites { rewrites_in }

test "the message at fault stays as it was pasted, and the others are fitted" {
  piled = "<c2>Go<c0> now.\n".repeat(51)
  report = fit_as_sample("Hello.\n\n{piled}\nGood\nnight.")
  expect report.script() == "Hello.\n\n{piled}\nGood night.\n"
  expect report.messages.map(fitted => fitted.boxes.map(box => box.fits)) == [[true], [], [true]]
  expect rewrites_in(report).map(row => "{row.line} {row.problem}") == ["3 Broken code"]
  expect fit_as_sample(report.script()).script() == report.script()
}

test "it keeps its heading, comments and choices" {
  source = "// Note\n@inn Marta\n{"<c2>".repeat(101)}Stay\n[box]\nhere?\n> Yes,\nplease\n>\n> No\n"
  expect fit_as_sample(source).script() == source
}

table AnyLine | text: Str {
  words       | "So  well."
  escaped     | `\@ {hero}\n\n[1]`
  choice      | "> Yes"
  bare_choice | ">"
  code        | "[goto 3]"
  half_code   | "[goto"
  red         | "<red>"
  end_red     | "</red>"
  box         | "[box]"
  page        | "[page]"
}

type Lines = List<AnyLine> where it.size <= 3
data Drawn { has_heading: Bool, has_comment: Bool, above: Lines, is_piled: Bool, below: Lines }
type Script = List<Drawn> where it.size <= 4

fn Drawn.source(self) -> Text {
  var text = if @has_comment { "// Note\n" } else { "" }
  if @has_heading { text += "@inn Marta\n" }
  text += "Stay?\n"
  for line in @above { text += "{line.text}\n" }
  if @is_piled { text += "{"<c2>".repeat(101)}\n" }
  for line in @below { text += "{line.text}\n" }
  text
}

test "every message comes out in its place, as it was pasted or as it's fitted by itself" (
  script: Script,
) {
  report = fit_as_sample(script.map(it => it.source()).join("\n"))
  meant =
    script.map(it => if it.is_piled { it.source() } else { fit_as_sample(it.source()).script() })
  expect report.script() == meant.join("\n")
  for at, fitted in report.messages {
    expect fitted.boxes.is_empty() == script[at].is_piled
    if script[at].is_piled {
      expect fitted.problems.map(problem => problem.severity()) == [:broken]
    }
  }
}
