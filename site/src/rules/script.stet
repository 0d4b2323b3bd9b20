// A script is a list of messages. Each has an optional "@id Speaker" line, its text, and any answer
// choices, which begin with ">". A line that begins with "//" is a comment.
import ./markup { tokens_of }

pub data Script { messages: List<Message> = [], last_comments: List<Text> = [] }

pub data Message {
  key first_line: Size,
  last_line: Size,
  comments: List<Text> = [],
  heading: Heading? = none,
  lines: List<Text> = [],
  choices: List<Text> = [],  // A choice that was written on several lines keeps their breaks.
}

pub data Heading { id: Text, speaker: Text }

type Entry = blank | comment | heading(Heading) | choice(Text) | text

pub fn Message.text(self) -> Text { @lines.join("\n") }

// The lines that go on with the last choice.
pub fn Message.text_under_choices(self) -> Text {
  last = @choices.last() else return ""
  "{last.cut('\n').1 else ""}"
}

pub fn Message.speaker(self) -> Text { @heading?.speaker else "" }

// What the message is called in lists.
pub fn Message.title(self) -> Text {
  id = @heading?.id else ""
  if id.is_empty() { "line {@first_line}" } else { id }
}

pub fn read_script(source: Str) -> Script {
  var messages = List<Message>(), comments = List<Text>(), is_after_blank = false
  lines = source.lines().map(line => line.trim())
  leads_to_choice = leading_to_choices(lines)
  for index, line in lines {
    entry = entry_of(line)
    if entry is :blank {
      is_after_blank = true
      continue
    }

    if entry is :comment {
      comments.push(line)
      continue
    }

    is_parted = is_after_blank and not leads_to_choice[index]
    if not (messages.last() is some(last) and last.goes_on_with(entry, is_parted)) {
      messages.push(Message { first_line: index + 1, last_line: index + 1 })
    }

    edit message = messages[messages.size - 1]
    message.last_line = index + 1
    message.comments.append(replace(edit comments, []))
    is_after_blank = false
    match entry {
      :heading(heading) => message.heading = heading
      :choice(choice) => message.choices.push(choice)
      else => if message.choices.is_empty() {
        message.lines.push(line)
      } else {
        message.choices[message.choices.size - 1] += "\n{line}"
      }
    }
  }

  Script { messages, last_comments: comments }
}

fn entry_of(line: Str) -> Entry {
  if line.is_empty() { return :blank }
  if line.starts_with("//") { return :comment }
  if line.strip_prefix(">") is some(choice) { return :choice(choice.trim()) }
  heading = line.strip_prefix("@") else return :text
  (id, speaker) = heading.cut_in(blanks)
  :heading(Heading { id, speaker: (speaker else "").trim() })
}

const blanks = ascii_set(" \t")

// For each line, whether reading on from it comes to a choice before any word or heading. A blank
// line above such a line doesn't end the message, since that would part the choice from its
// question.
fn leading_to_choices(lines: [Str]) -> List<Bool> {
  var leads = List.filled(lines.size, false), is_choice_next = false
  for at, line in reverse lines {
    match entry_of(line) {
      :choice(_) => is_choice_next = true
      :heading(_) => is_choice_next = false
      :text => is_choice_next = is_choice_next and not has_words(line)
      :blank | :comment => {}
    }

    leads[at] = is_choice_next
  }

  leads
}

fn has_words(line: Str) -> Bool {
  tokens_of(line).any(token => token is :piece(piece) and piece.is_visible())
}

// A heading takes the text under it, even across a blank line.
fn Message.goes_on_with(self, entry: Entry, is_parted: Bool) -> Bool {
  entry is not :heading(_) and (not is_parted or (@lines.is_empty() and @choices.is_empty()))
}

// Whether a line of dialogue would be mistaken for a heading, a choice or a comment.
pub fn looks_special(line: Str) -> Bool { entry_of(line) is not :text | :blank }
