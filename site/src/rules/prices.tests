// Sentences that end in a price, such as "50 G.", and those whose end is still a guess.
import ./helpers { fit_as_sample }
import ./problems { Problem }

// The script has to give two boxes that fit, parted at a sentence end, with just these problems.
fn in_two_boxes(source: Str, problems: List<Problem> = []) -> (Text, Text) {
  report = fit_as_sample(source)
  expect report.messages.map(fitted => fitted.problems) == [problems]
  expect report.messages[0].boxes.map(box => (box.fits, box.contents.pause))
    == [(true, :sentence), (true, :sentence)]

  script = report.script()
  (first, second) = script.trim().cut_text("\n[box]\n")
  (first, second else panic("no second box"))
}

test "a price isn't taken for part of the question after it" {
  expect in_two_boxes("@inn Marta\nA room for the night is 50 G. Stay the night?\n> Yes\n> No")
    == ("@inn Marta\nA room for the night is 50 G.", "Stay the night?\n> Yes\n> No")
}

test "a price can be a placeholder, in a color" {
  offer = `For that old sword I can give you <gold>{price} G</gold>.`
  (_, second) =
    in_two_boxes("{offer} Sell it?\n> Yes\n> No", problems: [:question_scrap("Sell it?")])
  expect second == "Sell it?\n> Yes\n> No"
}

test "a box ends after a price, and not mid-clause" {
  (first, _) = in_two_boxes(
    "The ferry to the northern islands will cost you 1,200 G. Come back when you have the money and the weather is fair."
  )
  expect first.ends_with("1,200 G.")
}

test "where a sentence's end is a guess, the advice shows what was taken for the question" {
  (question, opening) = each(
    ("Will you take this letter to Professor J. Voss?", "Will you take"),
    ("The ship leaves at dawn tomorrow... Want to come?", "The ship leaves"),
  )
  fitted = fit_as_sample("{question}\n> Yes\n> No").messages[0]
  expect fitted.boxes.map(box => (box.contents.rows().size, box.fits)) == [(4, false)]
  expect fitted.notes().map(note => note.advice) == [
    "The question and its choices take 4 lines, and a box has 3. Cut the question to 1 line. It was taken to begin at “{opening}”, and a [page] can mark a later start.",
  ]
}

test "a page break marks a later start, as the advice says" {
  source = "The ship leaves at dawn tomorrow...\n[page]\nWant to come?\n> Yes\n> No\n"
  report = fit_as_sample(source)
  expect report.script() == source and report.messages[0].problems == []
}
