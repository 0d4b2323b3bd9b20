// Types each letter at the caret, as a browser reports it.
fn type_at(edit history: History, caret: Int, letters: Str) {
  var at = caret
  for letter in letters.chars {
    shown = "{history.text[..at]}{letter}{history.text[at..]}"
    at += "{letter}".size
    history.follow(shown, "insertText", (at, at))
  }
}

fn after(edit history: History, input_type: Str, shown: Str) -> Text {
  history.follow(shown, input_type, none)
  history.text
}

test "the browser's steps are followed as long as they're right" {
  var history = History("cat")
  type_at(edit history, 0, "a fat ")
  expect after(edit history, "historyUndo", "a cat") == "a cat"
  expect after(edit history, "historyUndo", "cat") == "cat"
  expect after(edit history, "historyRedo", "a cat") == "a cat"
}

test "where the browser is wrong, each paste and each run of typing is a step" {
  var history = History("old")
  history.follow("the cat", "insertFromPaste", (7, 7))
  type_at(edit history, 7, " é")
  type_at(edit history, 0, "then ")
  for text in ["the cat é", "the cat", "old", "old"] {
    expect after(edit history, "historyUndo", "wrong") == text
  }

  for text in ["the cat", "the cat é", "then the cat é", "then the cat é"] {
    expect after(edit history, "historyRedo", "wrong") == text
  }
}

test "a slip that was erased at once doesn't use up a step" {
  var history = History("old")
  history.follow("new", "insertFromPaste", (3, 3))
  type_at(edit history, 3, "z")
  history.follow("new", "deleteContentBackward", (3, 3))
  type_at(edit history, 3, "s")
  expect after(edit history, "historyUndo", "new") == "new"
  expect after(edit history, "historyUndo", "old") == "old"
}

table Event | input_type: Str {
  typed     | "insertText"
  pasted    | "insertFromPaste"
  undo      | "historyUndo"
  redo      | "historyRedo"
}

// The last two share their first byte.
table Letter | text: Str {
  a          | "a"
  line       | "\n"
  acute      | "é"
  grave      | "è"
}

type Letters = List<Letter> where it.size <= 4
data Heard { event: Event, letters: Letters, caret: u8 }

test "whatever the browser shows, undo and redo give a text that the field had" (
  events: List<Heard>,
) {
  var history = History("a"), had: List<Text> = ["a"]
  for heard in events {
    shown = heard.letters.map(letter => "{letter.text}").join("")
    caret = shown.first_bytes(heard.caret).size
    before = copy history.text
    history.follow(shown, heard.event.input_type, (caret, caret))
    if heard.event is :typed | :pasted { had.push(shown) }
    expect if heard.event is :typed | :pasted {
      history.text == shown
    } else {
      had.has(history.text)
    }

    if heard.event is :undo and history.text != before {
      var redone = copy history
      expect after(edit redone, "historyRedo", "wrong") == before
    }
  }
}
