// One message's lines, taken out of a script to be rewritten and put back.
import ./script { Heading, Message, read_script }

// `above` and `below` are the script as far as the far ends of the message's neighbors.
pub data Excerpt { first_line: Size, lines: List<Text>, above: Text, below: Text }

pub fn Excerpt.of(source: Str, message: Message) -> Excerpt {
  (lines, messages) = (source.lines(), read_script(source).messages)
  (first, last) = (message.first_line, message.last_line)
  top = messages.last_where(it => it.last_line < first)?.first_line else first
  bottom = messages.first_where(it => it.first_line > last)?.last_line else last
  Excerpt {
    first_line: first,
    lines: lines[first - 1..last].map(line => "{line}"),
    above: lines[top - 1..first - 1].join("\n"),
    below: lines[last..bottom].join("\n"),
  }
}

pub fn Excerpt.text(self) -> Text { @lines.join("\n") }

// The message's heading, if it has one and the new text doesn't begin with another.
pub fn Excerpt.kept_heading(self, typed: Str) -> Text? {
  if read_script(typed).messages.first()?.heading is not none { return none }
  heading_on(try @lines.first())
}

// What's fitted and saved for the text that was typed.
pub fn Excerpt.with_heading(self, typed: Str) -> Text {
  if @kept_heading(typed) is some(heading) { "{heading}\n{typed.trim()}" } else { typed }
}

fn heading_on(line: Str) -> Text? {
  if line.trim().starts_with("@") { line.trim() } else { none }
}

// Why the text can't be saved, if it would join a neighbor. This reads only the neighbors, so that
// it's quick enough for every key.
pub fn Excerpt.refusal(self, text: Str) -> Text? {
  if are_joined(@above, text.trim()) {
    name = if heading_on(@above.cut('\n').0) is some(heading) { ", “{heading}”" } else { "" }
    return "This can't be saved, since its choices would join the message above{name}. Put a question or a heading above them."
  }

  if not are_joined(text.trim(), @below) { return none }
  "This can't be saved, since the message below would join its last heading. Write something under that heading."
}

fn are_joined(upper: Str, lower: Str) -> Bool {
  dialogue_of("{upper}\n{lower}") != dialogue_of(upper) + dialogue_of(lower)
}

// This is none if the excerpt is no longer where it was, so that newer work is never overwritten,
// or if the text would be read differently there.
pub fn Excerpt.replaced_in(self, source: Str, text: Str) -> Text? {
  // The text's own messages take this one's place, and all the others stay as they were.
  spec before = dialogue_of(source)
  claim if result is some(saved) {
    any at in 0..before.size {
      read_script(source).messages[at].first_line == @first_line
        and dialogue_of(saved) == before[..at] + dialogue_of(text) + before[at + 1..]
    }
  }

  lines = source.lines().map(line => "{line}")
  (start, end) = (@first_line - 1, @first_line - 1 + @lines.size)
  if (try lines.slice(start, end)) != @lines { return none }
  messages = read_script(source).messages
  place = try messages.find_where(it => it.first_line == @first_line)
  var upper = lines[..start].list()

  // A message takes the comments between it and the next blank line, so the one above may need a
  // blank line of its own.
  if place > 0 and begins_with_loose_comment(text.trim()) {
    under = messages[place - 1].last_line
    if not upper[under..].any(line => line.is_blank()) { upper.insert(under, "") }
  }

  rewritten = (upper + ["{text.trim()}"] + lines[end..].list()).join("\n") + "\n"
  old_dialogue = dialogue_of(source)
  wanted = old_dialogue[..place].list() + dialogue_of(text) + old_dialogue[place + 1..].list()
  if dialogue_of(rewritten) == wanted { rewritten } else { none }
}

// Whether the text's first comments have a blank line under them, or no message at all.
fn begins_with_loose_comment(text: Str) -> Bool {
  first = read_script(text).messages.first() else return true
  text.lines()[..first.first_line].any(line => line.is_blank())
}

// A message, apart from its comments and where it stands.
data Dialogue { heading: Heading?, lines: List<Text>, choices: List<Text> }

fn dialogue_of(source: Str) -> List<Dialogue> {
  read_script(source).messages
    .map(it => Dialogue { heading: it.heading, lines: it.lines, choices: it.choices })
}
