// A script is a list of messages. Each has an optional "@id Speaker" line, its text, and any answer
// choices, which begin with ">". A line that begins with "//" is a comment.

pub data Script { messages: List<Message> = [], last_comments: List<Text> = [] }

pub data Message {
  key first_line: Size,
  last_line: Size,
  comments: List<Text> = [],
  heading: Heading? = none,
  lines: List<Text> = [],
  choices: List<Text> = [],
}

pub data Heading { id: Text, speaker: Text }

type Entry = blank | comment | heading(Heading) | choice(Text) | text

pub fn Message.text(self) -> Text { @lines.join("\n") }

pub fn Message.speaker(self) -> Text { @heading?.speaker else "" }

// What the message is called in lists.
pub fn Message.title(self) -> Text {
  id = @heading?.id else ""
  if id.is_empty() { "line {@first_line}" } else { id }
}

pub fn read_script(source: Str) -> Script {
  var messages = List<Message>(), comments = List<Text>(), is_after_blank = false
  for index, untrimmed in source.lines() {
    line = untrimmed.trim()
    entry = entry_of(line)
    if entry is :blank {
      is_after_blank = true
      continue
    }

    if entry is :comment {
      comments.push(line)
      continue
    }

    if not (messages.last() is some(last) and last.goes_on_with(entry, is_after_blank)) {
      messages.push(Message { first_line: index + 1, last_line: index + 1 })
    }

    edit message = messages[messages.size - 1]
    message.last_line = index + 1
    message.comments.append(replace(edit comments, []))
    is_after_blank = false
    match entry {
      :heading(heading) => message.heading = heading
      :choice(choice) => message.choices.push(choice)
      else => message.lines.push(line)
    }
  }

  Script { messages, last_comments: comments }
}

fn entry_of(line: Str) -> Entry {
  if line.is_empty() { return :blank }
  if line.starts_with("//") { return :comment }
  if line.strip_prefix(">") is some(choice) { return :choice(choice.trim()) }
  heading = line.strip_prefix("@") else return :text
  (id, speaker) = heading.cut_in(blanks)
  :heading(Heading { id, speaker: (speaker else "").trim() })
}

const blanks = ascii_set(" \t")

// A blank line ends a message's text, but never parts a question from its choices.
fn Message.goes_on_with(self, entry: Entry, is_after_blank: Bool) -> Bool {
  match entry {
    :heading(_) => false
    :text => @choices.is_empty() and (@lines.is_empty() or not is_after_blank)
    else => true
  }
}

// Whether a line of dialogue would be mistaken for a heading, a choice or a comment.
pub fn looks_special(line: Str) -> Bool { entry_of(line) is not :text | :blank }
