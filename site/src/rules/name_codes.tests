// Games have codes such as \n[1] and \ni[3], which begin just as an old break does.
import ./helpers { advice_in, fit_as_sample, fit_small, fitted_twice, marks_in, text_in }
import ./rewrites { rewrites_in }

test "a name code is kept whole and listed, and its box isn't marked as fitting" {
  source = each(`Hello, \n[1]! Welcome.`, "Who?\n> \\n[12]\n> No")
  report = fit_as_sample(source)
  expect report.script() == "{source}\n" and report.messages[0].old_breaks == 0
  expect report.messages[0].boxes.map(box => box.fits) == [false]
  expect rewrites_in(report).map(row => row.problem) == ["Broken code"]
}

fn placeholder_advice(code: Str) -> Text {
  "“{code}” is a game's code, so its width isn't known. Make a placeholder of it, since a second backslash would make it plain letters."
}

test "a code with letters after the n is kept whole too, and each is told to be a placeholder" {
  source = `@a / You got \ni[3], \name[1], \n[2]!`
  report = fitted_twice(source, "")
  expect text_in(report) == source and report.messages[0].old_breaks == 0
  expect marks_in(report) == [false]
  expect rewrites_in(report).map(row => (row.problem, row.advice))
    == [("Broken code", [`\ni[3]`, `\name[1]`, `\n[2]`].map(placeholder_advice).join(" "))]
}

test "a code that comes up twice is advised on once" {
  source = `@sign_2 / Ask \n[1] or \n[1] / [box] / about \ni[3].`
  report = fitted_twice(
    source,
    "sign = 120 x 4, max 1, keep for @sign_1\nsign = 120 x 4, keep for @sign_*",
  )
  expect text_in(report) == source and marks_in(report) == [false, false]
  expect advice_in(report)
    == ["Broken code: {placeholder_advice(`\n[1]`)} {placeholder_advice(`\ni[3]`)}"]
}

test "any other backslash is still told to be finished or doubled" {
  source = each(`\i[3]`, `\N[1]`, `Go\ / north[3]`)
  report = fitted_twice("@sign / {source}", "sign = 120 x 4, keep for @sign")
  expect rewrites_in(report).map(row => row.advice)
    == [`A “\” doesn't begin a whole code. Finish it, or write \\ for the sign itself.`]
}

test "what only looks like a name code is still an old break, or plain letters" {
  (source, fitted) = each(
    (`Hello,\n[wait 30]friend.`, "Hello,[wait 30] friend."),
    (`Hello,\n [1]friend.`, "Hello, [1]friend."),
    (`Hello\nthere[wait 30] and\nyou.`, "Hello there[wait 30] and you."),
    (`Hello\nthere [3]you.`, "Hello there [3]you."),
    (`Hello, \\ni[3]!`, `Hello, \\ni[3]!`),
    (`Hello, \\n[1]!`, `Hello, \\n[1]!`),
  )
  report = fit_as_sample(source)
  expect report.script() == "{fitted}\n"
  expect report.messages[0].boxes.map(box => box.fits) == [true]
}

table Inside | text: Str | is_digit: Bool {
  zero       | "0"       | true
  nine       | "9"       | true
  wide       | "１"      | false
  letter     | "a"       | false
  minus      | "-"       | false
  space      | " "       | false
  bracket    | "["       | false
}

type Insides = List<Inside> where it.size <= 3

table Between | text: Str | is_letter: Bool {
  first       | "a"       | true
  last        | "z"       | true
  capital     | "Z"       | true
  again       | "n"       | true
  accented    | "é"       | false
  digit       | "1"       | false
  underscore  | "_"       | false
  space       | " "       | false
}

type Betweens = List<Between> where it.size <= 3

table Setting | before: Str                 | after: Str {
  alone       | ""                          | ""
  glued       | "<red>Sir"                  | "'s</red> hat"
  sentence    | "The north bridge is out. " | ", will you stay?\n> Yes"
  choice      | "Who?\n> "                  | "\n> No"
  after_blank | "Hi.\n\n"                   | "\n> Yes"
}

// The letters are all as wide here, so a capital moves no break.
fn outcome(source: Str) -> (Text, List<Bool>, List<Text>) {
  report = fit_small(source)
  (report.script().lower_ascii(), marks_in(report), rewrites_in(report).map(row => row.problem))
}

test "a backslash and an n fit as with a capital before letters and [digits], or else as a break" (
  setting: Setting,
  betweens: Betweens,
  insides: Insides,
) {
  closer = each("]", "", "}")
  name = betweens.map(it => "{it.text}").join("")
  rest = "{name}[{insides.map(it => "{it.text}").join("")}{closer}{setting.after}"
  is_name = betweens.all(it => it.is_letter)
    and closer == "]"
    and insides.size > 0
    and insides.all(it => it.is_digit)
  expect outcome("{setting.before}\\n{rest}")
    == outcome("{setting.before}{if is_name { `\N` } else { "[br]" }}{rest}")
}
