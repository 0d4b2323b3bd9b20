// Messages whose row says to keep their breaks.
import ./helpers { fitted_twice, listed_in, marks_in, text_in }
import ./report { Report }

const signs = "sign = 120 x 4, keep for @sign_*"

fn kept(source: Str) -> Report { fitted_twice(source, signs) }

const signpost = "@sign_01 / North: Ashby / South: the mines"

test "a sign's lines are kept, and any other message's are poured" {
  report = kept(signpost)
  expect text_in(report) == signpost
  expect marks_in(report) == [true] and listed_in(report) == []
  expect text_in(kept(signpost.replace("@sign", "@post")))
    == "@post_01 / North: Ashby South: the mines"
}

test "a color is closed and reopened at a kept [box], which isn't listed as mid-clause" {
  report = kept(
    "@sign_02 / <gold>When the last lantern / goes dark on the / [box] / pass, the hill wakes.</gold>"
  )
  expect text_in(report)
    == "@sign_02 / <gold>When the last lantern / goes dark on the</gold> / [box] / <gold>pass, the hill wakes.</gold>"
  expect marks_in(report) == [true, true] and listed_in(report) == []
}

test "breaks in a row count as the strongest, and old ones make no empty line or box" {
  (source, expected) = each(
    ("[box] / [br]One[br][box][br]Two[br]", "One / [box] / Two"),
    ("One / [box] / [page] / [box] / Two", "One / [page] / Two"),
    ("One[page][page]Two", "One / [page] / [page] / Two"),
    ("One / [wait 5] / [face] / Two / [box] / [end]", "One[wait 5] / [face]Two[end]"),
    ("<red> / One / </red> / Two", "<red>One</red> / Two"),
    ("One[br]> Two[br]@Three", `One / \> Two / \@Three`),
  )
  expect text_in(kept("@sign_ / {source}")) == "@sign_ / {expected}"
}

test "a limit takes out no kept break" {
  source = "@sign_06 / Old. / [box] / Rusty."
  report = fitted_twice(source, "sign = 120 x 4, max 1, keep for @sign_*")
  expect text_in(report) == source
  expect marks_in(report) == [true, false] and listed_in(report) == ["sign_06 Doesn't fit"]

  poured = fitted_twice(source, "sign = 120 x 4, max 1 for @sign_*")
  expect text_in(poured) == "@sign_06 / Old. Rusty." and marks_in(poured) == [true]
}

test "a question keeps its lines, and each choice is joined into one" {
  report = kept("@sign_07 / Ferry closed. / Ring the bell? / > Yes, ring[br]it / > No")
  expect text_in(report) == "@sign_07 / Ferry closed. / Ring the bell? / > Yes, ring it / > No"
  expect marks_in(report) == [true] and listed_in(report) == []
}

test "a [box] is kept before a question, but never parts one from its choices" {
  (source, expected) = each(
    ("Closed. / [box] / Ring the bell?", "Closed. / [box] / Ring the bell?"),
    ("Closed / [page] / Ring the bell?", "Closed / [page] / Ring the bell?"),
    ("Ring the bell? / [box]", "Ring the bell?"),
    ("Will you[box]ring the bell?", "Will you / ring the bell?"),
    ("Ring the bell? / [box] / It is loud.", "Ring the bell? / It is loud."),
    ("Closed. / [box] / Will you / [box] / ring it?", "Closed. / [box] / Will you / ring it?"),
  )
  report = kept("@sign_ / {source} / > Yes / > No")
  expect text_in(report) == "@sign_ / {expected} / > Yes / > No"
  expect not marks_in(report).has(false) and listed_in(report) == []
}

test "a [page] just above the choices is listed, as in any other message" {
  report = kept("@sign_ / Ring it? / [page] / [end] / > Yes")
  expect text_in(report) == "@sign_ / Ring it?[page] [end] / > Yes"
  expect marks_in(report) == [false] and listed_in(report) == ["sign_ Broken code"]
}

test "a keep that's out of place keeps nothing" {
  row = each(
    "sign = 120 x 4, keep, max 1 for @sign_*",
    "sign = 120 x 4, keep 2 for @sign_*",
    "sign = 120 x 4 for @sign_*, keep",
  )
  report = fitted_twice(signpost, row)
  expect text_in(report) == "@sign_01 / North: Ashby South: the mines"
  expect report.messages[0].kind.name == "main"
  expect listed_in(report) == ["sign_01 Can't measure"]
}

test "a row under a bad one keeps its breaks, but can't be measured" {
  report = fitted_twice(signpost, "bad\n{signs}")
  expect text_in(report) == signpost
  expect marks_in(report) == [false] and listed_in(report) == ["sign_01 Can't measure"]
}
