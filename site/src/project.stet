// All that an editor gives the fitter, as it's saved in the browser.
import json { Json }
import ./rules/layout { Frame }

pub data Project { script: Text, widths: Text, placeholders: Text, frame: Frame }
pub Project is Json

const sample_script: Str = embed "sample/script.txt"
const sample_widths: Str = embed "sample/widths.txt"
const sample_placeholders: Str = embed "sample/placeholders.txt"

pub const sample = Project {
  script: sample_script,
  widths: sample_widths,
  placeholders: sample_placeholders,
  frame: Frame { width: 160, lines: 3, choice_indent: 8 },
}
