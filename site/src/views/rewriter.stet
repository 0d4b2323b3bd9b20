// A dialog for rewriting one message, which fits it again at every key.
import icons { Icon }
import widgets/dialog
import ../draft { Draft }
import ../rules/excerpt { Excerpt }
import ../rules/report { fit_script }
import ../workspace
import ./box_name { BoxName }
import ./box_strip { BoxStrip }
import ./measured_words { MeasuredWords, PauseLegend }
import ./problem_list { ProblemList }

data Job { title: Text, excerpt: Excerpt }

var job: Job? = none

fn begin(line: Int) {
  fitted = workspace.report.messages.first_where(it => it.message.first_line == line) else return
  @job = Job {
    title: fitted.message.title(),
    excerpt: Excerpt.of(workspace.script, fitted.message),
  }
}

pub view RewriteButton(line: Int, title: Str) {
  <button class="ghost small" aria-label="Rewrite {title}" on.click={begin(line)}>
    <Icon name={icons.pencil}/>"Rewrite"
  </button>
}

pub view Rewriter() {
  if @job is some(open) {
    <Workbench title={open.title} excerpt={open.excerpt} on.close={@job = none}/>
  }
}

view Workbench(title: Text, excerpt: Excerpt, on.close) {
  var draft = Draft(excerpt.text())
  var is_stale = false
  live text = excerpt.with_heading(@draft.text)
  live refusal = if @draft.text.is_blank() { none } else { excerpt.refusal(@text) }
  live messages =
    fit_script(@text, workspace.frame, workspace.ruler, table: workspace.box_table).messages
  live notes = @messages.flat_map(fitted => fitted.notes())

  fn save() {
    if workspace.rewrite(excerpt, @text) { on.close() } else { @is_stale = true }
  }

  // A click outside doesn't close this kind of dialog, so a slip of the mouse loses no work.
  <dialog.AlertDialog class="workbench" aria-label="Rewriting {title}" on.close={on.close()}>
    <form on.submit={save()}>
      <h2>"Rewrite {title}"</h2>
      <textarea
        aria-label="Message text"
        autofocus
        value={edit @draft.text}
        on.input={@draft.follow(event)}
      ></textarea>
      if excerpt.kept_heading(@draft.text) is some(heading) {
        <p class="muted">"The heading “{heading}” is kept, unless you begin with another."</p>
      }
      for at, fitted in @messages key at {
        <BoxName kind={fitted.kind}/>
        <BoxStrip boxes={fitted.boxes} kind={fitted.kind} values={workspace.ruler.widest}/>
      }
      <div role="status">
        if @refusal is some(reason) {
          <p class="alert danger">{reason}</p>
        } else if not @notes.is_empty() {
          <ProblemList notes={@notes}/>
        } else if @messages.all(fitted => fitted.boxes.is_empty()) {
          <p class="muted">"There's no dialogue here yet."</p>
        } else {
          <p class="success"><Icon name={icons.check}/>" It fits, with nothing left to mend."</p>
        }
      </div>
      <details>
        <summary>"How it was measured"</summary>
        <div class="stack">
          for at, fitted in @messages key at { <MeasuredWords fitted={fitted}/> }
          <PauseLegend/>
        </div>
      </details>
      if @is_stale {
        <p class="alert danger" role="alert">
          "The script was changed in another tab. Copy your text, cancel, and open the message again."
        </p>
      }
      <footer>
        <button type="button" on.click={on.close()}>"Cancel"</button>
        <button class="primary" disabled={@draft.text.is_blank() or @refusal is not none}>
          "Save to the script"
        </button>
      </footer>
    </form>
  </dialog.AlertDialog>
}
