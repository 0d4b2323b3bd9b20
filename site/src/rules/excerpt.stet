// One message's lines, taken out of a script to be rewritten and put back.
import ./script { Heading, Message, read_script }

pub data Excerpt { first_line: Size, lines: List<Text> }

pub fn Excerpt.of(source: Str, message: Message) -> Excerpt {
  lines = source.lines()[message.first_line - 1..message.last_line].map(line => "{line}")
  Excerpt { first_line: message.first_line, lines }
}

pub fn Excerpt.text(self) -> Text { @lines.join("\n") }

// This is none if the excerpt is no longer where it was, so that newer work is never overwritten.
pub fn Excerpt.replaced_in(self, source: Str, text: Str) -> Text? {
  // The text's own messages take this one's place, and all the others stay as they were.
  spec before = dialogue_of(source)
  claim if result is some(saved) {
    any at in 0..before.size {
      read_script(source).messages[at].first_line == @first_line
        and dialogue_of(saved) == before[..at] + dialogue_of(text) + before[at + 1..]
    }
  }

  lines = source.lines().map(line => "{line}")
  (start, end) = (@first_line - 1, @first_line - 1 + @lines.size)
  if (try lines.slice(start, end)) != @lines { return none }
  (lines[..start].list() + ["{text.trim()}"] + lines[end..].list()).join("\n") + "\n"
}

// A message, apart from its comments and where it stands.
data Dialogue { heading: Heading?, lines: List<Text>, choices: List<Text> }

fn dialogue_of(source: Str) -> List<Dialogue> {
  read_script(source).messages
    .map(it => Dialogue { heading: it.heading, lines: it.lines, choices: it.choices })
}
