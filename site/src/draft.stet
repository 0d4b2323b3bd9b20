// The text in a field that's being edited, with its undo checked.
import ./history { History }

// Tie the field to `text`, and call `follow` at each of its input events. A new Draft has nothing
// to undo, so make one when the page itself changes the text.
pub type Draft { pub text: Text, history: History }

pub fn Draft.new(text: Str) -> Draft { Draft { text, history: History(text) } }

// Takes note of what the browser has just put in `text`, and corrects it if it's a wrong undo or
// redo.
pub fn Draft.follow(edit self, event: TextEvent) {
  @history.follow(@text, event.input_type, event.selection)
  @text = @history.text
}
