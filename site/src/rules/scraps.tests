// Choices that come up under just a word or two, which may be a scrap of their question.
import ../project { sample }
import ./helpers { advice_in, fit_as_sample }
import ./rewrites { rewrites_in }

const choices = "\n> Yes\n> No"
const offer = `For that old sword I can give you <gold>{price} G</gold>.`

test "a scrap of a question is listed, and its breaks and marks stay as they are" {
  report = fit_as_sample("Would you like to buy this Exp. Share?{choices}")
  expect report.script() == "Would you like to buy this Exp.\n[box]\nShare?{choices}\n"
  expect report.messages[0].boxes.map(box => box.fits) == [true, true]
  expect advice_in(report) == [
    "Reads badly: The choices come up under just “Share?”. Shorten what comes before, or put a [page] there to accept the break.",
  ]
}

test "one or two words are quoted, without their codes" {
  (question, scrap) = each(
    (`Are you the famous {hero} J. Voss?`, "Voss?"),
    ("Will you really go with me to... The Tower?", "The Tower?"),
    ("Buy the old iron sword for 500 G? Well?", "Well?"),
    ("{offer} Sell it?", "Sell it?"),
    ("{offer} [face sad] Sell it?", "Sell it?"),
  )
  rows = rewrites_in(fit_as_sample("{question}{choices}"))
  expect rows.map(row => row.problem) == ["Reads badly"]
  expect rows[0].advice.contains("“{scrap}”")
}

test "three words, a single box or a break that the editor chose isn't listed" {
  question = each(
    "{offer} [page]Sell it?",
    "A room for the night is 50 G. Stay the night?",
    "Ready?",
    "Buy it for 500 G? Well?",
    "Will you give the Exp. Share to your friend?",
  )
  expect rewrites_in(fit_as_sample("{question}{choices}")) == []
}

test "the sample has just its three messages to rewrite" {
  expect rewrites_in(fit_as_sample(sample.script)).map(row => row.message)
    == ["guard_02", "smith_01", "boss_10"]
}

table Bit | text: Str {
  word    | "river "
  long    | "the old iron sword "
  stop    | "Exp. "
  asking  | "Well? "
  capital | "Sell "
  hero    | `{hero} `
  colored | "<red> Go </red> "
  code    | "[face] "
  old_box | "[box]"
  page    | "[page]"
}

type Bits = List<Bit> where it.size <= 8

test "a message is listed for a scrap just when its fitted text has one under a [box]" (
  bits: Bits,
) {
  report =
    fit_as_sample("So {bits.map(bit => "{bit.text}").join("")}{each("", "\n> Yes", choices)}")

  rows = report.script().lines().map(row => "{row}")
  var scraps = List<Text>()
  if rows.find("> Yes") is some(end)
      and rows.find_last_where(row => row is "[box]" | "[page]") is some(start)
      and rows[start] == "[box]" {
    var shown = rows[start + 1..end].join(" ")
    for code in ["<red>", "</red>", "[face]", "[page]"] { shown = shown.replace(code, "") }
    words = shown.words().list()
    if words.size is 1 | 2 { scraps.push("{words.join(" ")}") }
  }

  advice = report.messages[0].notes().map(note => note.advice)
  listed = advice.filter(it => it.starts_with("The choices come up"))
  expect listed.size == scraps.size
  for scrap in scraps { expect listed[0].contains("“{scrap}”") }
}
