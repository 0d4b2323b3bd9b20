// Questions whose choices have old breaks and codes among them.
import ./helpers { advice_in, fit_as_sample }
import ./report { Fitted }

// The script has to come out as one message, in one box that fits.
fn in_one_box(source: Str, fitted_as: Str) -> Fitted {
  report = fit_as_sample(source)
  expect report.script() == "{fitted_as}\n"
  expect report.messages.map(fitted => fitted.boxes.map(box => box.fits)) == [[true]]
  report.messages[0]
}

test "a choice goes on in the line under it" {
  fitted = in_one_box(
    "@inn Marta\nWill you stay?\n> Yes, I would\nlike that\n> No",
    "@inn Marta\nWill you stay?\n> Yes, I would like that\n> No",
  )
  expect fitted.old_breaks == 1 and fitted.problems == []
}

test "codes under a choice go with that choice" {
  fitted = in_one_box(
    "@inn Marta\nWill you stay?\n> Yes\n[goto 3]\n> No\n[goto 4]\n[end]",
    "@inn Marta\nWill you stay?\n> Yes[goto 3]\n> No[goto 4][end]",
  )
  expect fitted.old_breaks == 3 and fitted.problems == []
}

test "an old box break between choices is removed" {
  fitted = in_one_box("Will you stay?\n> Yes\n[box]\n> No", "Will you stay?\n> Yes\n> No")
  expect fitted.old_breaks == 1 and fitted.problems == []
}

test "a blank line and a code don't part choices from their question" {
  fitted =
    in_one_box("Will you stay?\n\n[menu 2]\n> Yes\n> No", "Will you stay?[menu 2]\n> Yes\n> No")
  expect fitted.problems == []
}

test "words under the last choice are joined to it, and listed" {
  source = "Will you stay?\n> Yes\n> No\nSuit yourself."
  _ = in_one_box(source, "Will you stay?\n> Yes\n> No Suit yourself.")
  expect advice_in(fit_as_sample(source)) == [
    "Reads badly: “Suit yourself.” was joined to the last choice. A blank line above it would begin a new message.",
  ]
}

test "a blank line after the last choice begins a new message" {
  source = "Will you stay?\n> Yes\n> No\n\n" + each("Suit yourself.", "[end]")
  report = fit_as_sample(source)
  expect report.script() == "{source}\n"
  expect report.messages.map(fitted => fitted.problems) == [[], []]
}
