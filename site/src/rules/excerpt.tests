import ./helpers { fit_as_sample }
import ./script { read_script }

const source = "One.\n\n// Note\n@two\nTwo?\n> Yes\n@three\nThree.\n"

fn second() -> Excerpt { Excerpt.of(source, read_script(source).messages[1]) }

test "only the message's own lines are replaced" {
  expect second().text() == "@two\nTwo?\n> Yes"
  expect second().replaced_in(source, "@two\n2.\n\n")
    == "One.\n\n// Note\n@two\n2.\n@three\nThree.\n"
}

test "nothing is replaced if the message has moved or changed" {
  newer = each("\n" + source, source.replace("Two", "Too"), "")
  expect second().replaced_in(newer, "2.") is none
}

test "the old heading is kept unless the text begins with one, comments and blank lines aside" {
  (typed, text) = each(
    ("2.", "@two\n2."),
    ("\n// Note\n\n2.", "@two\n// Note\n\n2."),
    ("2.\n@more\nMore.", "@two\n2.\n@more\nMore."),
    (`\@2`, "@two\n\\@2"),
    ("// Note\n\n @new\n2.", "// Note\n\n @new\n2."),
  )
  expect second().with_heading(typed) == text
  expect Excerpt.of(source, read_script(source).messages[0]).with_heading(typed) == typed
}

test "a heading is kept and quoted as it was written, less the spaces around it" {
  script = " @a \tOld  Marta \nStay?\n\nBye."
  [first, last] = read_script(script).messages[..] else panic("not two messages")
  expect Excerpt.of(script, first).with_heading("Go.") == "@a \tOld  Marta\nGo."
  expect Excerpt.of(script, last).refusal("> Yes")?.contains("above, “@a \tOld  Marta”.") == true
}

test "a comment above a typed heading doesn't go to the message before" {
  last = Excerpt.of(source, read_script(source).messages[2])
  expect last.replaced_in(source, "// Why\n\n@3\n3.")
    == "One.\n\n// Note\n@two\nTwo?\n> Yes\n\n// Why\n\n@3\n3.\n"
}

table AnyLine | text: Str {
  blank       | ""
  heading     | " @inn Marta"
  comment     | "// note"
  words       | "Stay?"
  choice      | "> Yes"
  code        | "[goto 3]"
}

type Lines = List<AnyLine> where it.size <= 9
type FewLines = List<AnyLine> where it.size <= 3

fn text_of(lines: [AnyLine]) -> Text { lines.map(line => "{line.text}").join("\n") }

// Each message as the game gets it.
fn shipped(script: Str) -> List<Text> {
  lines = fit_as_sample(script).script().lines().filter(line => not line.starts_with("//"))
  lines.split_where(line => line.is_empty()).map(it => it.join("\n")).filter(it => it != "")
}

test "a rewrite is saved just when it gives its own messages, and changes no other" (
  script: Lines,
  typed: FewLines,
) {
  (pasted, text) = (text_of(script), text_of(typed))
  before = shipped(pasted)
  for at, message in read_script(pasted).messages {
    wanted = before[..at].list() + shipped(text) + before[at + 1..].list()
    (above, below) =
      (text_of(script[..message.first_line - 1]), text_of(script[message.last_line..]))
    excerpt = Excerpt.of(pasted, message)
    saved = excerpt.replaced_in(pasted, text)
    expect (saved is none) == (excerpt.refusal(text) is not none)
    expect (saved is not none) == (shipped("{above}\n{text.trim()}\n{below}") == wanted)
    rewritten = saved else continue
    expect shipped(rewritten) == wanted

    // Those above it keep just their own comments too.
    expect read_script(rewritten).messages[..at] == read_script(pasted).messages[..at]
  }
}
