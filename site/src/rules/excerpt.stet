// One message's lines, taken out of a script to be rewritten and put back.
import ./script { Message }

pub data Excerpt { first_line: Size, lines: List<Text> }

pub fn Excerpt.of(source: Str, message: Message) -> Excerpt {
  lines = source.lines()[message.first_line - 1..message.last_line].map(line => "{line}")
  Excerpt { first_line: message.first_line, lines }
}

pub fn Excerpt.text(self) -> Text { @lines.join("\n") }

// This is none if the excerpt is no longer where it was, so that newer work is never overwritten.
pub fn Excerpt.replaced_in(self, source: Str, text: Str) -> Text? {
  lines = source.lines().map(line => "{line}")
  (start, end) = (@first_line - 1, @first_line - 1 + @lines.size)
  if (try lines.slice(start, end)) != @lines { return none }
  (lines[..start].list() + ["{text.trim()}"] + lines[end..].list()).join("\n") + "\n"
}
