// All that an editor gives the fitter, as it's saved in the browser.
import json { Json }
import ./rules/layout { Frame }

pub data Project { script: Text, widths: Text, placeholders: Text, frame: Frame }
pub Project is Json

// The three texts that an editor pastes.
pub table Input | label: Str      | noun: Str {
  script        | "Script"        | "script"
  widths        | "Letter widths" | "letter widths"
  placeholders  | "Placeholders"  | "placeholders"
}

pub fn Project.text(self, input: Input) -> Str {
  match input {
    :script => @script
    :widths => @widths
    :placeholders => @placeholders
  }
}

pub fn Project.set_text(edit self, input: Input, text: Str) {
  match input {
    :script => @script = text
    :widths => @widths = text
    :placeholders => @placeholders = text
  }
}

// Whether replacing this text would lose something that the editor put there.
pub fn Project.has_own(self, input: Input) -> Bool {
  not @text(input).is_blank() and @text(input) != sample.text(input)
}

// The same, for going back to the sample, which replaces the box too.
pub fn Project.has_any_own(self) -> Bool {
  @frame != sample.frame or Input.all.any(input => @has_own(input))
}

const sample_script: Str = embed "sample/script.txt"
const sample_widths: Str = embed "sample/widths.txt"
const sample_placeholders: Str = embed "sample/placeholders.txt"

pub const sample = Project {
  script: sample_script,
  widths: sample_widths,
  placeholders: sample_placeholders,
  frame: Frame { width: 160, lines: 3, choice_indent: 8 },
}
