// A field for one of the project's texts, with any mistakes marked in it and listed under it.
import extra/code_view { CodeField, Mark }
import ../draft { Draft }
import ../rules/table_rows { Mistake }

// A wrong paste can have a mistake on every line, and the first few say enough.
const most_listed = 5

// Fitting more bytes than this at every key would make typing lag, so it waits for a pause.
const longest_instant = 20_000

pub view Editor(
  label: Str,
  text: Text,
  on.change: Text,
  mistakes: List<Mistake> = [],
  placeholder: Str = "",
) {
  var draft = Draft(text)
  live marks = marks_in(text, mistakes)

  // The text also changes from outside, as when a file is opened or another tab edits it.
  // Undo doesn't reach back past that.
  task follow_text {
    restart on text

    if text != @draft.text { @draft = Draft(text) }
  }

  action send_soon() {
    restart if running

    if @draft.text.size > longest_instant { await sleep(500ms) }
    await on.change(@draft.text)
  }

  fn send_now() {
    if not send_soon.running { return }
    send_soon.stop()
    on.change(@draft.text)
  }

  // A field keeps the focus as its page is hidden, closed or reloaded, so it gets no on.blur.
  task send_on_leaving {
    loop {
      await Window.wait_for(["pagehide", "visibilitychange"])
      send_now()
    }
  }

  <div class="editor">
    <CodeField
      aria-label={label}
      placeholder={placeholder}
      value={edit @draft.text}
      marks={@marks}
      on.beforeinput={if is_behind_dialog() { event.prevent_default() }}
      on.input={
        @draft.follow(event)
        send_soon()
      }
      on.blur={send_now()}
    />
  </div>
  if not mistakes.is_empty() {
    <ul class="mistakes alert danger" aria-label="Mistakes">
      for at, mistake in mistakes.first_items(most_listed) key at {
        <li><b>"Line {mistake.line}: "</b>{mistake.message}</li>
      }
      if mistakes.size > most_listed { <li>"And {mistakes.size - most_listed} more."</li> }
    </ul>
  }
}

// An undo that a dialog has no use for is sent to the last field that was edited, even out of
// reach.
fn is_behind_dialog() -> Bool { not Window.find("dialog[open]", "").is_empty() }

fn marks_in(text: Str, mistakes: [Mistake]) -> List<Mark> {
  if mistakes.is_empty() { return [] }
  lines = text.lines()
  mistakes.map(it => Mark { line: it.line, start: 0, end: lines.get(it.line - 1)?.size else 0 })
}
