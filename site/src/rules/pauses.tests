import ./helpers { words_in }

fn first_pause(text: Str) -> Pause { pauses_in(words_in(text))[0] }

test "a sentence ends at its punctuation, behind any quotes or codes" {
  text = each(
    "Go. Now",
    "Go! 3",
    `Who? {hero}`,
    "\"Go.\" Now",
    "<red>Go.</red> Now",
    "Oh… It's",
    "No. Go",
  )
  expect first_pause(text) is :sentence
}

test "a clause ends at a comma, a dash, a wait or a word such as but" {
  text = each(
    "Oh, no",
    "I— you",
    "so[wait 9] slow",
    "small but",
    "Well... no",
    `Take... {item}`,
    "\"Go!\" she",
  )
  expect first_pause(text) is :clause
}

test "a title or an article clings to the next word" {
  expect first_pause(each("Dr. Voss", "(Mt. Ember", "No. 5", "The inn")) is :clinging
}

expect first_pause(each("bread and", "lost beneath")) is :phrase
expect first_pause("[wait 9]red hat") is :word
expect first_pause("red[page]hat") is :page

table Before | text: Str  | is_amount: Bool {
  number     | "50"       | true
  thousands  | "1,200"    | true
  full_width | "５０"     | true
  counted    | "x3"       | true
  price      | `{price}`  | true
  signed     | `+{bonus}` | true
  name       | "Sir"      | false
  ordinal    | "3rd"      | false
  listed     | "50,"      | false
  owner      | `{hero}'s` | false
  kanji      | "名"       | false
}

table Code | text: Str {
  nothing  | ""
  open     | "<color=#f80>"
  close    | "</gold>"
  wait     | "[wait 5]"
  face     | "[face 2]"
}

table Next | text: Str | is_fresh_start: Bool {
  verb     | "Stay?"   | false
  starter  | "Will"    | true
  lower    | "each"    | false
  initial  | "A."      | false
  number   | "10"      | false
  hero     | `{hero}`  | false
}

type Capital = u8 where 'A' <= it <= 'Z'

test "after an amount, a capital and a full stop pause as any word would, and only there" (
  before: Before,
  capital: Capital,
  next: Next,
  codes: (Code, Code, Code, Code),
) {
  start = "Pay {before.text}{codes.0.text} {codes.1.text} "
  end = "{codes.2.text}.{codes.3.text} {next.text} now."
  pauses = pauses_in(words_in("{start}{Char(capital)}{end}"))
  if before.is_amount {
    expect pauses == pauses_in(words_in("{start}gold{end}"))
  } else {
    expect pauses[2] == if next.is_fresh_start { :sentence } else { :clinging }
  }
}

test "other abbreviations after an amount still cling to the next word" {
  expect pauses_in(words_in("50 {each("g.", "U.S.", "Mt.", "(G.")} Rice"))[1] is :clinging
}

table Joint | text: Str {
  dash      | "—"
  short     | "–"
  hyphens   | "--"
  dots      | "..."
  ellipsis  | "…"
}

table Shortened | text: Str {
  title         | "Dr."
  quoted        | "\"Mrs."
  number        | "No."
  initial       | "J."
  initials      | "U.S."
  whole_word    | "Ned."
}

test "a full stop pauses the same, with or without a space after the dash or ellipsis before it" (
  joint: Joint,
  word: Shortened,
  next: Next,
  code: Code,
) {
  rest = "{code.text}{word.text} {next.text} now."
  expect pauses_in(words_in("See{joint.text}{rest}"))
    == pauses_in(words_in("See{joint.text} {rest}"))[1..]
}

test "a spaced ellipsis holds together, and pauses as any other would" (next: Next, code: Code) {
  (start, end) = (each("Well", "Well ", "Dr. No "), "{each("", "\"")}{code.text} {next.text} now.")
  spaced = pauses_in(words_in("{start}. . .{end}"))
  expect spaced.last_items(3) == pauses_in(words_in("{start}...{end}")).last_items(3)
  expect spaced[..spaced.size - 3].all(pause => pause is :clinging)
}

test "a capital of any alphabet pauses as an English one does" (before: Before, next: Next) {
  (start, end) = ("Pay {before.text} ", ". {next.text} now.")
  expect pauses_in(words_in("{start}{each("É", "Ø", "Ł", "Ω", "Ж", "Ｇ")}{end}"))
    == pauses_in(words_in("{start}E{end}"))
}
