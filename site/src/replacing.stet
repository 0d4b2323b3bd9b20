// The ways in which a whole text is replaced. Each asks first if the editor's own work would go.
import widgets/dialog
import widgets/toasts
import ./project { Input }
import ./workspace

pub action open_file(input: Input, file: File) {
  queue if running

  name = Files.name(file)
  text = await Files.read_text(file) else {
    toasts.show("{name} isn't UTF-8 text. Save it as UTF-8, and open it again.", kind: :error)
    return
  }

  question = "Replace your {input.noun} with {name}?"
  if not workspace.project.has_own(input) or await agrees(question, "Replace") {
    workspace.set_text(
      input,
      text.trim_prefix("\u{feff}").replace("\r\n", "\n").replace("\r", "\n"),
    )
  }
}

pub action clear_script() {
  skip if running

  if not workspace.project.has_own(:script) or await agrees("Clear your script?", "Clear") {
    workspace.set_text(:script, "")
  }
}

pub action restore_sample() {
  skip if running

  question = "Replace your script, tables and box with the sample?"
  if not workspace.project.has_any_own() or await agrees(question, "Replace") {
    workspace.restore_sample()
  }
}

fn agrees(question: Str, verb: Str) -> Bool {
  await dialog.confirm(
    question,
    detail: "This can't be undone.",
    accept: verb,
    is_destructive: true,
  )
}
