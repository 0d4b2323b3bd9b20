// Scripts in which a message has too many colors open to be fitted.
import ./helpers { fit_as_sample }
import ./rewrites { rewrites_in }

test "the message at fault stays as it was pasted, and the others are fitted" {
  piled = "<c2>Go<c0> now.\n".repeat(51)
  report = fit_as_sample("Hello.\n\n{piled}\nGood\nnight.")
  expect report.script() == "Hello.\n\n{piled}\nGood night.\n"
  expect report.messages.map(fitted => fitted.boxes.map(box => box.fits)) == [[true], [], [true]]
  expect rewrites_in(report).map(row => "{row.line} {row.problem}") == ["3 Broken code"]
  expect fit_as_sample(report.script()).script() == report.script()
}

test "it keeps its heading, comments and choices" {
  source = "// Note\n@inn Marta\n{"<c2>".repeat(101)}Stay\n[box]\nhere?\n> Yes,\nplease\n>\n> No\n"
  expect fit_as_sample(source).script() == source
}
