// Messages whose row says to keep their breaks.
import ./helpers { advice_in, fitted_twice, listed_in, marks_in, text_in }
import ./report { Report }
import ./tally { tally }

const signs = "sign = 120 x 4, keep for @sign_*"

fn kept(source: Str) -> Report { fitted_twice(source, signs) }

const signpost = "@sign_01 / North: Ashby / South: the mines"

test "a sign's lines are kept, and any other message's are poured" {
  report = kept(signpost)
  expect text_in(report) == signpost
  expect marks_in(report) == [true] and listed_in(report) == []
  expect text_in(kept(signpost.replace("@sign", "@post")))
    == "@post_01 / North: Ashby South: the mines"
}

test "a color is closed and reopened at a kept [box], which isn't listed as mid-clause" {
  report = kept(
    "@sign_02 / <gold>When the last lantern / goes dark on the / [box] / pass, the hill wakes.</gold>"
  )
  expect text_in(report)
    == "@sign_02 / <gold>When the last lantern / goes dark on the</gold> / [box] / <gold>pass, the hill wakes.</gold>"
  expect marks_in(report) == [true, true] and listed_in(report) == []
  total = tally(report)
  expect (total.old_breaks, total.splits_at_pauses, total.splits) == (0, 1, 1)
}

test "breaks in a row count as the strongest, and old ones make no empty line or box" {
  (source, expected) = each(
    ("[box] / [br]One[br][box][br]Two[br]", "One / [box] / Two"),
    ("One / [box] / [page] / [box] / Two", "One / [page] / Two"),
    ("One[page][page]Two", "One / [page] / [page] / Two"),
    ("One / [wait 5] / [face] / Two / [box] / [end]", "One[wait 5] / [face]Two[end]"),
    ("<red> / One / </red> / Two", "<red>One</red> / Two"),
    ("One[br]> Two[br]@Three", `One / \> Two / \@Three`),
  )
  expect text_in(kept("@sign_ / {source}")) == "@sign_ / {expected}"
}

test "a limit takes out no kept break" {
  source = "@sign_06 / Old. / [box] / Rusty."
  report = fitted_twice(source, "sign = 120 x 4, max 1, keep for @sign_*")
  expect text_in(report) == source
  expect marks_in(report) == [true, false]
    and advice_in(report) == [
      "Doesn't fit: It needs 2 boxes, and sign allows 1. Its breaks are kept, so remove a [box] or a [page].",
    ]

  poured = fitted_twice(source, "sign = 120 x 4, max 1 for @sign_*")
  expect text_in(poured) == "@sign_06 / Old. Rusty." and marks_in(poured) == [true]
}

test "a question keeps its lines, and each choice is joined into one" {
  report = kept("@sign_07 / Ferry closed. / Ring the bell? / > Yes, ring[br]it / > No")
  expect text_in(report) == "@sign_07 / Ferry closed. / Ring the bell? / > Yes, ring it / > No"
  expect tally(report).old_breaks == 1
  expect marks_in(report) == [true] and listed_in(report) == []
}

test "a [box] is kept before a question, but never parts one from its choices" {
  (source, expected, is_listed) = each(
    ("Closed. / [box] / Ring the bell?", "Closed. / [box] / Ring the bell?", false),
    ("Closed / [page] / Ring the bell?", "Closed / [page] / Ring the bell?", false),
    ("Ring the bell? / [box]", "Ring the bell?", false),
    ("Will you[box]ring the bell?", "Will you / ring the bell?", true),
    ("Ring the bell? / [box] / It is loud.", "Ring the bell? / It is loud.", true),
    (
      "Closed. / [box] / Will you / [box] / ring it?",
      "Closed. / [box] / Will you / ring it?",
      true,
    ),
  )
  report = kept("@sign_ / {source} / > Yes / > No")
  expect text_in(report) == "@sign_ / {expected} / > Yes / > No"
  expect not marks_in(report).has(false)
  expect listed_in(report) == if is_listed { ["sign_ Reads badly"] } else { [] }
}

test "a [page] just above the choices is listed, as in any other message" {
  report = kept("@sign_ / Ring it? / [page] / [end] / > Yes")
  expect text_in(report) == "@sign_ / Ring it?[page] [end] / > Yes"
  expect marks_in(report) == [false] and listed_in(report) == ["sign_ Broken code"]
}

test "a keep that's out of place keeps nothing" {
  row = each(
    "sign = 120 x 4, keep, max 1 for @sign_*",
    "sign = 120 x 4, keep 2 for @sign_*",
    "sign = 120 x 4 for @sign_*, keep",
  )
  report = fitted_twice(signpost, row)
  expect text_in(report) == "@sign_01 / North: Ashby South: the mines"
  expect report.messages[0].kind.name == "main"
  expect listed_in(report) == ["sign_01 Can't measure"]
}

test "a row under a bad one keeps its breaks, but can't be measured" {
  report = fitted_twice(signpost, "bad\n{signs}")
  expect text_in(report) == signpost
  expect marks_in(report) == [false] and listed_in(report) == ["sign_01 Can't measure"]
}

test "a kept break isn't listed for following a hyphen, but one in a choice is" {
  report = kept(
    `@sign_03 / Keep out[br][br]of the well-\nhouse. / [box] / [box] / [sound bell] / Thank   you. / [box]`
  )
  expect text_in(report)
    == "@sign_03 / Keep out / of the well- / house. / [box] / [sound bell]Thank you."
  expect marks_in(report) == [true, true] and listed_in(report) == []
  expect kept(
    "@sign_ / Up- / [box] / hill. Go on up? / > To the moun-[br]tain"
  ).messages[0].problems == [:old_hyphen("moun-")]
}

test "only the breaks that aren't kept count as removed" {
  (source, removed) = each(
    ("One[br][br]Two / [box] / [box] / Three", 0),
    ("One / [box] / [page] / Two / [page]", 0),
    ("[box] / One / Two / [box]", 2),
    ("One / [box] / [sound] / Two", 1),
    ("One / [page] / [sound] / Two / Three", 1),
    ("Closed. / [box] / Will you / [box] / ring it? / [box] / > Yes", 2),
    ("[box] / > Yes", 1),
  )
  expect tally(kept("@sign_ / {source}")).old_breaks == removed
}

test "a line that's too wide stays so, and is quoted with its excess" {
  source = `@sign_04 / Here lies / {hero} of {town}`
  report = kept(source)
  expect text_in(report) == source and marks_in(report) == [false]
  expect advice_in(report)
    == [`Doesn't fit: The line “{hero} of {town}” is 9 px too wide. Shorten it, or add a break.`]
  expect marks_in(fitted_twice(source, signs.replace("120", "128"))) == [false]
  wider = fitted_twice(source, signs.replace("120", "129"))
  expect marks_in(wider) == [true] and listed_in(wider) == []
}

test "a box with too many lines stays so, and is told how many it can have" {
  source = "@sign_05 / One / Two / Three / Four / Five"
  report = kept(source)
  expect text_in(report) == source and marks_in(report) == [false]
  expect advice_in(report) == [
    "Doesn't fit: The box that begins “One Two Three” takes 5 lines, and a box has 4. Cut some, or add a [box].",
  ]
}

test "the lines above a question aren't blamed on it" {
  report = kept("@sign_ / Closed. / No ferry. / Ring the bell? / > Yes / > No")
  expect marks_in(report) == [false]
    and advice_in(report) == [
      "Doesn't fit: The last box takes 5 lines with its choices, and a box has 4. Cut some lines or choices.",
    ]
}

test "a word or two above the choices is listed after a kept [box], but not after a [page]" {
  source = "@sign_ / Closed. / [box] / Ring? / > Yes"
  expect advice_in(kept(source)) == [
    "Reads badly: The choices come up under just “Ring?”. Remove the [box] before that, or make it a [page] to accept the break.",
  ]
  expect listed_in(kept(source.replace("[box]", "[page]"))) == []
}

fn taken_out(opening: Str) -> Text {
  "A [box] was taken out, since it's inside the question, which was taken to begin at “{opening}”. A [page] there keeps the break."
}

const ferry = "@sign_1 / Ferry closed / [box] / Ring the bell? / > Yes / > No"

test "a [box] that's taken out of a question is listed" {
  report = kept(ferry)
  expect text_in(report) == ferry.replace(" / [box]", "") and marks_in(report) == [true]
  expect advice_in(report) == ["Reads badly: {taken_out("Ferry closed Ring")}"]
}

test "a break that's kept above a question, or a [box] just above the choices, isn't listed" {
  (source, boxes) = each(
    (ferry.replace("[box]", "[page]"), 2),
    (ferry.replace("closed", "closed."), 2),
    ("@sign_2 / Ring the bell? / [box] / > Yes / > No", 1),
    ("@sign_2 / [sound] / [box] / Ring the bell? / [box] / [menu] / > Yes, [box] do / > No", 1),
    (ferry.replace("@sign", "@post"), 1),
  )
  report = kept(source)
  expect marks_in(report) == List.filled(boxes, true) and listed_in(report) == []
}

test "a riddle that overflows is told of its [box] too" {
  riddle = "@sign_3 / I have no mouth / and yet I sing / I have no feet / and yet I run / [box] / What am I? / > A river / > The wind"
  expect advice_in(kept(riddle)) == [
    "Doesn't fit: The last box takes 7 lines with its choices, and a box has 4. Cut some lines or choices. {taken_out("I have no")}",
  ]
  paged = kept(riddle.replace("[box]", "[page]"))
  expect marks_in(paged) == [true, true] and listed_in(paged) == []
}

test "the question is quoted from its own start, and not from its box's" {
  report = kept("@sign_ / Closed. / <red>Will</red> [face] you[box]ring[box]it? / > Yes")
  expect advice_in(report)[0].ends_with(taken_out("Will you ring"))
}

const one_short_sign = "sign = 120 x 4, max 1, keep for @sign_1\n{signs}"

test "a kept message's limit, lost [box] and scrap of a question are all advised on, in that order" {
  report =
    fitted_twice("@sign_1 / Closed. / [box] / Ring / [box] / it? / > Yes / > No", one_short_sign)
  expect text_in(report) == "@sign_1 / Closed. / [box] / Ring / it? / > Yes / > No"
  expect marks_in(report) == [true, false]
  over = "It needs 2 boxes, and sign allows 1. Its breaks are kept, so remove a [box] or a [page]."
  scrap = "The choices come up under just “Ring it?”. Remove the [box] before that, or make it a [page] to accept the break."
  expect advice_in(report) == ["Doesn't fit: {over} {taken_out("Ring it?")} {scrap}"]
}

test "a [box] beside a [page] counts as removed only where the breaks aren't kept" {
  (heading, fitted, removed) = each(
    ("@sign_3", "One / Two / [box] / Three / [page] / Four", 1),
    ("@post_3", "One Two Three / [page] / Four", 4),
  )
  report = fitted_twice(
    "{heading} / One / [br] / Two / [box] / [box] / Three / [page] / [box] / Four / [box]",
    one_short_sign,
  )
  expect text_in(report) == "{heading} / {fitted}" and not marks_in(report).has(false)
  expect tally(report).old_breaks == removed
}

table Bit | text: Str {
  word    | "river "
  stop    | "Now. "
  asking  | "Well? "
  code    | "[face] "
  line    | "[br]"
  box     | "[box]"
  page    | "[page]"
}

type Bits = List<Bit> where it.size <= 10

// How many words each box shows, leaving out those that show none.
fn box_sizes(text: Str) -> List<Int> {
  shown = text.replace("[face]", "").replace("[br]", " ").replace("[page]", "[box]")
  shown.split_text("[box]").list().map(box => box.words().list().size).filter(size => size > 0)
}

test "a message is listed for a [box] just when one between two words doesn't end its box" (
  bits: Bits,
) {
  text = bits.map(bit => "{bit.text}").join("")
  report = kept("@sign_ / {text}{each("", " / > Yes")}")
  fitted = report.script().trim_prefix("@sign_").cut_text("\n> ").0
  is_listed = advice_in(report).any(advice => advice.contains("A [box] was taken out"))
  expect is_listed == (box_sizes(fitted) != box_sizes(text))
}
