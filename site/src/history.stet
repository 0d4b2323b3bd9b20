// The texts that a field has had, to check the browser's undo against. That knows nothing of the
// page's changes to a field, and Chromium's gets some of its own steps wrong too.

// Only what changed is kept, since a script can be megabytes long.
data Edit { at: Size, removed: List<u8>, inserted: List<u8>, begins_step: Bool }

pub type History {
  pub readonly text: Text,
  done: List<Edit> = [],
  undone: List<List<Edit>> = [],
  // Where more typing would go on with the last step.
  typing_at: Int? = none,
}

pub fn History.new(text: Str) -> History { History { text } }

// Takes what a field holds after an input event, and sets `text` to what it should hold.
pub fn History.follow(edit self, shown: Str, input_type: Str, selection: (Int, Int)?) {
  match input_type {
    "historyUndo" => @undo(shown)
    "historyRedo" => @redo()
    else => @record(shown, input_type, selection?.1 else shown.size)
  }
}

const longest_letter = 4

fn History.record(edit self, shown: Str, input_type: Str, caret: Int) {
  (at, removed, inserted) = difference(@text, shown, caret)
  is_typing = input_type != "insertFromPaste"
  goes_on = is_typing
    and @typing_at is some(last)
    and at <= last <= at + removed.size
    and (removed.size <= longest_letter or input_type == "insertCompositionText")
  @done.push(Edit { at, removed, inserted, begins_step: not goes_on })
  @undone.clear()
  @typing_at = if is_typing { caret } else { none }
  @text = shown
}

// Where two texts differ, and what each has there. That reaches to the caret, so a letter that's
// typed next to the same letter is found where it was typed.
fn difference(before: [u8], after: [u8], caret: Int) -> (Size, List<u8>, List<u8>) {
  require 0 <= caret <= after.size
  claim result.0 + result.1.size <= before.size and result.0 + result.2.size <= after.size
  claim after == before[..result.0] + result.2 + before[result.0 + result.1.size..]
  claim before == after[..result.0] + result.1 + after[result.0 + result.2.size..]

  tail = before.common_suffix(after[caret..]).size
  (old_part, new_part) = (before[..before.size - tail], after[..after.size - tail])
  at = old_part.common_prefix(new_part).size
  (at, old_part[at..].list(), new_part[at..].list())
}

// The browser's step is followed if it leads to an earlier text. Otherwise this takes back a whole
// paste or run of typing.
fn History.undo(edit self, proposed: Str) {
  var bytes = @text.bytes.list(), step = List<Edit>()
  while @done.pop() is some(last) {
    bytes.replace_range(last.at, last.at + last.inserted.size, last.removed)
    is_whole_step = last.begins_step and bytes != @text.bytes
    step.push(last)
    if is_whole_step or bytes == proposed.bytes { break }
  }

  if not step.is_empty() { @undone.push(step) }
  @return_to(bytes)
}

fn History.redo(edit self) {
  step = @undone.pop() else return
  var bytes = @text.bytes.list()
  for next in reverse step {
    bytes.replace_range(next.at, next.at + next.removed.size, next.inserted)
    @done.push(next)
  }

  @return_to(bytes)
}

fn History.return_to(edit self, bytes: [u8]) {
  @text = bytes.utf8() else panic("each edit leads back to a text")
  @typing_at = none
}
