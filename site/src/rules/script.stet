// A script is a list of messages. Each has an optional "@id Speaker" line, its text, and any answer
// choices, which begin with ">". A line that begins with "//" is a comment.
import ./markup { Token, tokens_of }
import ./notation { reads_as }
import ./transcript { marks_line }

pub data Script { messages: List<Message> = [], last_comments: List<Text> = [] }

pub data Message {
  key first_line: Size,
  last_line: Size,
  comments: List<Text> = [],
  heading: Heading? = none,
  lines: List<Text> = [],
  choices: List<Text> = [],  // A choice that was written on several lines keeps their breaks.
}

pub data Heading { id: Text, speaker: Text }

type Entry = blank | comment | heading(Heading) | choice(Text) | text

pub fn Message.text(self) -> Text { @lines.join("\n") }

pub fn Message.text_and_choices(self) -> Text { (@lines + @choices).join("\n") }

// The lines that go on with the last choice.
pub fn Message.text_under_choices(self) -> Text {
  last = @choices.last() else return ""
  "{last.cut('\n').1 else ""}"
}

pub fn Message.speaker(self) -> Text { @heading?.speaker else "" }

// What the message is called in lists.
pub fn Message.title(self) -> Text {
  id = @heading?.id else ""
  if id.is_empty() { "line {@first_line}" } else { id }
}

pub fn read_script(source: Str) -> Script {
  claim is_reading_of(result, source.lines().map(line => line.trim()))

  read_lines(source.lines().map(line => line.trim()))
}

fn read_lines(lines: [Str]) -> Script {
  claim is_reading_of(result, lines)

  var messages = List<Message>(), comments = List<Text>(), is_after_blank = false
  leads_to_choice = leading_to_choices(lines)
  for index, line in lines {
    invariant messages.flat_map(dialogue_in) == lines[..index].flat_map(dialogue_on)
    invariant messages.flat_map(message => message.comments) + comments
      == lines[..index].filter(is_comment)
    invariant are_well_parted(messages, lines)

    // Only blank lines and comments have come since the last message.
    invariant if messages.last() is some(last) {
      last.last_line <= index
        and lines[last.last_line..index].flat_map(dialogue_on) == []
        and lines[last.last_line..index].count(is_choice) == 0
        and (not is_after_blank or any at in last.last_line..index { lines[at].is_empty() })
    }

    // If a blank line began it, no choice can come before it has some words.
    invariant if messages.size > 1 and index < lines.size and leads_to_choice[index] {
      can_have_choices(messages[messages.size - 1])
    }

    entry = entry_of(line)
    if entry is :blank {
      // The comments between a message and the blank line that ends it are its own.
      if not is_after_blank and not messages.is_empty() {
        var above = messages.remove(messages.size - 1)
        above.comments.append(replace(edit comments, []))
        messages.push(above)
      }

      is_after_blank = true
      continue
    }

    if entry is :comment {
      comments.push(line)
      continue
    }

    is_parted = is_after_blank and not leads_to_choice[index]
    goes_on = messages.last() is some(last) and last.goes_on_with(entry, is_parted)
    var message = if goes_on {
      messages.remove(messages.size - 1)
    } else {
      Message { first_line: index + 1, last_line: index }
    }

    prove messages.flat_map(dialogue_in) + dialogue_in(message)
      == lines[..index].flat_map(dialogue_on)
    prove messages.flat_map(it => it.comments) + message.comments + comments
      == lines[..index].filter(is_comment)
    prove are_well_parted(messages, lines)
    prove holds_just(message, lines[message.first_line - 1..index])
    message.add(line, entry)
    message.last_line = index + 1
    message.comments.append(replace(edit comments, []))
    prove is_where_it_says(message, lines)
    prove if messages.last() is some(above) { may_be_parted(above, message, lines) }
    messages.push(message)
    is_after_blank = false
  }

  Script { messages, last_comments: comments }
}

fn Message.add(edit self, line: Str, entry: Entry) {
  proved require is_entry_for(entry, line) and entry is not :blank | :comment
  proved require entry is not :heading(_)
    or (@heading is none and @lines.is_empty() and @choices.is_empty())
  claim dialogue_in(self) == dialogue_in(old self) + dialogue_on(line)
  claim @choices.size == (old @choices).size + Int(is_choice(line))
  claim if can_have_choices(old self)
      or entry is :heading(_)
      or (entry is :text and has_words(line) and @choices.is_empty()) {
    can_have_choices(self)
  }

  claim (@heading is none) == (old @heading is none and entry is not :heading(_))
  claim @first_line == old @first_line and @comments == old @comments

  match entry {
    :heading(heading) => @heading = heading
    :choice(choice) => @choices.push(choice)
    else => if @choices.is_empty() {
      @lines.push(line)
    } else {
      @choices[@choices.size - 1] += "\n{line}"
    }
  }
}

// Each heading, line of dialogue, choice and comment is kept, once and in its order. A message
// holds just the lines that it's said to be on, and no choice is cut off from it.
spec fn is_reading_of(script: Script, lines: [Str]) -> Bool {
  script.messages.flat_map(dialogue_in) == lines.flat_map(dialogue_on)
    and script.messages.flat_map(message => message.comments) + script.last_comments
      == lines.filter(is_comment)
    and are_well_parted(script.messages, lines)
}

// What a line adds to the dialogue. The sign that begins a choice or a heading is kept, so that
// neither can pass for text.
spec fn dialogue_on(line: Str) -> [u8] {
  if line.is_empty() or line.starts_with("//") { return [] }
  if line.starts_with("@") { return "\n@".bytes }
  if line.starts_with(">") { "\n>".bytes + line.bytes[1..].trim() } else { "\n".bytes + line.bytes }
}

spec fn dialogue_in(message: Message) -> [u8] {
  (if message.heading is none { [] } else { "\n@".bytes })
    + message.lines.flat_map(line => "\n".bytes + line.bytes)
    + message.choices.flat_map(choice => "\n>".bytes + choice.bytes)
}

spec fn is_comment(line: Str) -> Bool { line.starts_with("//") }

spec fn is_choice(line: Str) -> Bool { line.starts_with(">") }

spec fn are_well_parted(messages: [Message], lines: [Str]) -> Bool {
  (every message in messages { is_where_it_says(message, lines) })
    and every at in 1..messages.size { may_be_parted(messages[at - 1], messages[at], lines) }
}

spec fn is_where_it_says(message: Message, lines: [Str]) -> Bool {
  1 <= message.first_line <= message.last_line <= lines.size
    and holds_just(message, lines[message.first_line - 1..message.last_line])
}

spec fn holds_just(message: Message, lines: [Str]) -> Bool {
  dialogue_in(message) == lines.flat_map(dialogue_on)
    and message.choices.size == lines.count(is_choice)
}

// Only a heading or a blank line begins a message, and a blank line never leaves choices with no
// question above them.
spec fn may_be_parted(above: Message, below: Message, lines: [Str]) -> Bool {
  above.last_line < below.first_line <= lines.size
    and (below.heading is not none
      or any at in above.last_line..below.first_line { lines[at].is_empty() })
    and (below.choices.is_empty() or can_have_choices(below))
}

spec fn can_have_choices(message: Message) -> Bool {
  message.heading is not none or any line in message.lines { has_words(line) }
}

spec fn is_entry_for(entry: Entry, line: Str) -> Bool {
  (entry is :blank) == line.is_empty()
    and (entry is :comment) == line.starts_with("//")
    and (entry is :heading(_)) == line.starts_with("@")
    and (entry is :choice(_)) == line.starts_with(">")
    and if entry is :choice(choice) { choice == line.bytes[1..].trim() }
}

fn entry_of(line: Str) -> Entry {
  claim is_entry_for(result, line)

  if line.is_empty() { return :blank }
  if line.starts_with("//") { return :comment }
  if line.strip_prefix(">") is some(choice) { return :choice(choice.trim()) }
  heading = line.strip_prefix("@") else return :text
  (id, speaker) = heading.cut_in(blanks)
  :heading(Heading { id, speaker: (speaker else "").trim() })
}

const blanks = ascii_set(" \t")

// For each line, whether reading on from it comes to a choice before any word or heading. A blank
// line above such a line doesn't end the message, since that would part the choice from its
// question.
fn leading_to_choices(lines: [Str]) -> List<Bool> {
  claim result.size == lines.size
  claim every at, line in lines { result[at] == leads_on(line, result.get(at + 1) else false) }

  var leads = List.filled(lines.size, false), is_choice_next = false
  for at, line in reverse lines {
    invariant leads.size == lines.size and is_choice_next == (leads.get(at) else false)
    invariant every i in at..lines.size {
      leads[i] == leads_on(lines[i], leads.get(i + 1) else false)
    }

    match entry_of(line) {
      :choice(_) => is_choice_next = true
      :heading(_) => is_choice_next = false
      :text => is_choice_next = is_choice_next and not has_words(line)
      :blank | :comment => {}
    }

    leads[at] = is_choice_next
  }

  leads
}

spec fn leads_on(line: Str, is_choice_next: Bool) -> Bool {
  if line.is_empty() or line.starts_with("//") { return is_choice_next }
  line.starts_with(">") or (is_choice_next and not line.starts_with("@") and not has_words(line))
}

fn has_words(line: Str) -> Bool {
  claim any tokens: List<Token> {
    reads_as(line, line.size, tokens)
      and result == any token in tokens { token is :piece(piece) and piece.is_visible() }
  }

  tokens_of(line).any(token => token is :piece(piece) and piece.is_visible())
}

// A heading takes the text under it, even across a blank line.
fn Message.goes_on_with(self, entry: Entry, is_parted: Bool) -> Bool {
  entry is not :heading(_) and (not is_parted or (@lines.is_empty() and @choices.is_empty()))
}

// Whether a line of dialogue would be mistaken for a heading, a choice or a comment.
pub fn looks_special(line: Str) -> Bool {
  claim result == marks_line(line)

  entry_of(line) is not :text | :blank
}
