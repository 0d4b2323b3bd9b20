// One message's lines, taken out of a script to be rewritten and put back.
import ./script { Heading, Message, read_script }

// `above` and `below` are the script as far as the far ends of the message's neighbors. The
// headings are this message's and that of the one above, as they were written.
pub data Excerpt {
  first_line: Size,
  lines: List<Text>,
  above: Text,
  below: Text,
  heading: Text?,
  heading_above: Text?,
}

pub fn Excerpt.of(source: Str, message: Message) -> Excerpt {
  (lines, messages) = (source.lines(), read_script(source).messages)
  (first, last) = (message.first_line, message.last_line)
  previous: read Message? = messages.last_where(it => it.last_line < first)
  top = previous?.first_line else first
  bottom = messages.first_where(it => it.first_line > last)?.last_line else last
  Excerpt {
    first_line: first,
    lines: lines[first - 1..last].map(line => "{line}"),
    above: lines[top - 1..first - 1].join("\n"),
    below: lines[last..bottom].join("\n"),
    heading: heading_line(message, lines),
    heading_above: if previous is some(it) { heading_line(it, lines) } else { none },
  }
}

fn heading_line(message: Message, lines: [Str]) -> Text? {
  if message.heading is none { none } else { lines[message.first_line - 1].trim() }
}

pub fn Excerpt.text(self) -> Text { @lines.join("\n") }

// The message's heading, if it has one and the new text doesn't begin with another.
pub fn Excerpt.kept_heading(self, typed: Str) -> Text? {
  if read_script(typed).messages.first()?.heading is none { @heading } else { none }
}

// What's fitted and saved for the text that was typed.
pub fn Excerpt.with_heading(self, typed: Str) -> Text {
  if @kept_heading(typed) is some(heading) { "{heading}\n{typed.trim()}" } else { typed }
}

// Why the text can't be saved, if it would join a neighbor. This reads only the neighbors, so that
// it's quick enough for every key.
pub fn Excerpt.refusal(self, text: Str) -> Text? {
  if are_joined(@above, text.trim()) {
    name = if @heading_above is some(heading) { ", “{heading}”" } else { "" }
    return "This can't be saved, since its choices would join the message above{name}. Put a question or a heading above them."
  }

  if not are_joined(text.trim(), @below) { return none }
  "This can't be saved, since the message below would join its last heading. Write something under that heading."
}

fn are_joined(upper: Str, lower: Str) -> Bool {
  dialogue_of("{upper}\n{lower}") != dialogue_of(upper) + dialogue_of(lower)
}

// This is none if the excerpt is no longer where it was, so that newer work is never overwritten,
// or if the text would be read differently there.
pub fn Excerpt.replaced_in(self, source: Str, text: Str) -> Text? {
  // The text's own messages take this one's place, and all the others stay as they were.
  spec before = dialogue_of(source)
  claim if result is some(saved) {
    any at in 0..before.size {
      read_script(source).messages[at].first_line == @first_line
        and dialogue_of(saved) == before[..at] + dialogue_of(text) + before[at + 1..]
    }
  }

  lines = source.lines().map(line => "{line}")
  (start, end) = (@first_line - 1, @first_line - 1 + @lines.size)
  if (try lines.slice(start, end)) != @lines { return none }
  messages = read_script(source).messages
  place = try messages.find_where(it => it.first_line == @first_line)

  upper = keeping_comments_apart(lines[..start], messages[..place], text.trim())
  rewritten = (upper + ["{text.trim()}"] + lines[end..].list()).join("\n") + "\n"
  if replaces_just(messages, place, text, rewritten) { rewritten } else { none }
}

// The lines to put above the text, which hold the earlier messages. A message takes the comments
// between it and the next blank line, so the last of them may need a blank line of its own.
fn keeping_comments_apart(lines: [Text], earlier: [Message], text: Str) -> List<Text> {
  var upper = lines.list()
  under = earlier.last()?.last_line else return upper
  if begins_with_loose_comment(text) and not upper[under..].any(line => line.is_blank()) {
    upper.insert(under, "")
  }

  upper
}

// Whether the text's first comments have a blank line under them, or no message at all.
fn begins_with_loose_comment(text: Str) -> Bool {
  first = read_script(text).messages.first() else return true
  text.lines()[..first.first_line].any(line => line.is_blank())
}

// Whether the rewritten script has the text's messages in place of one, and no other change.
fn replaces_just(messages: [Message], place: Size, text: Str, rewritten: Str) -> Bool {
  before = messages.map(dialogue)
  dialogue_of(rewritten) == before[..place].list() + dialogue_of(text) + before[place + 1..].list()
}

// A message, apart from its comments and where it stands.
data Dialogue { heading: Heading?, lines: List<Text>, choices: List<Text> }

fn dialogue(message: Message) -> Dialogue {
  Dialogue { heading: message.heading, lines: message.lines, choices: message.choices }
}

fn dialogue_of(source: Str) -> List<Dialogue> { read_script(source).messages.map(dialogue) }
