// All that an editor gives the fitter, as it's saved in the browser.
import json { Json }
import ./rules/layout { Frame }

// Work that was saved before there was a table of boxes opens with an empty one.
pub data Project { script: Text, widths: Text, placeholders: Text, boxes: Text = "", frame: Frame }
pub Project is Json

// The four texts that an editor pastes.
pub table Input | label: Str      | noun: Str {
  script        | "Script"        | "script"
  widths        | "Letter widths" | "letter widths"
  placeholders  | "Placeholders"  | "placeholders"
  boxes         | "Boxes"         | "boxes"
}

pub fn Project.text(self, input: Input) -> Str {
  match input {
    :script => @script
    :widths => @widths
    :placeholders => @placeholders
    :boxes => @boxes
  }
}

pub fn Project.set_text(edit self, input: Input, text: Str) {
  match input {
    :script => @script = text
    :widths => @widths = text
    :placeholders => @placeholders = text
    :boxes => @boxes = text
  }
}

// Whether replacing this text would lose something that the editor put there.
pub fn Project.has_own(self, input: Input) -> Bool {
  not @text(input).is_blank() and @text(input) != sample.text(input)
}

// The same, for going back to the sample, which replaces the main box too.
pub fn Project.has_any_own(self) -> Bool {
  @frame != sample.frame or Input.all.any(input => @has_own(input))
}

const sample_script: Str = embed "sample/script.txt"
const sample_widths: Str = embed "sample/widths.txt"
const sample_placeholders: Str = embed "sample/placeholders.txt"
const sample_boxes: Str = embed "sample/boxes.txt"

pub const sample = Project {
  script: sample_script,
  widths: sample_widths,
  placeholders: sample_placeholders,
  boxes: sample_boxes,
  frame: Frame { width: 160, lines: 3, choice_indent: 8 },
}
