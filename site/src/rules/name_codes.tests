// RPG Maker writes a name as \n[1], which begins just as an old break does.
import ./helpers { fit_as_sample }
import ./rewrites { rewrites_in }

test "a name code is kept whole and listed, and its box isn't marked as fitting" {
  source = each(`Hello, \n[1]! Welcome.`, "Who?\n> \\n[12]\n> No")
  report = fit_as_sample(source)
  expect report.script() == "{source}\n" and report.messages[0].old_breaks == 0
  expect report.messages[0].boxes.map(box => box.fits) == [false]
  expect rewrites_in(report).map(row => row.problem) == ["Broken code"]
}

test "what only looks like a name code is still an old break, or plain letters" {
  (source, fitted) = each(
    (`Hello,\n[wait 30]friend.`, "Hello,[wait 30] friend."),
    (`Hello,\n [1]friend.`, "Hello, [1]friend."),
    (`Hello, \\n[1]!`, `Hello, \\n[1]!`),
  )
  report = fit_as_sample(source)
  expect report.script() == "{fitted}\n"
  expect report.messages[0].boxes.map(box => box.fits) == [true]
}
