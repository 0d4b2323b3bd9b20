// The page's state. Only the project is stored, and the rest is worked out from it.
import storage
import ./project { Input, sample }
import ./rules/box_table { read_boxes }
import ./rules/excerpt { Excerpt }
import ./rules/font { read_font }
import ./rules/layout { Frame }
import ./rules/placeholders { read_placeholders }
import ./rules/report { fit_script }
import ./rules/rewrites { rewrites_in }
import ./rules/ruler { Ruler }

live saved = storage.slot("dialogue-box-fitter", sample)

pub live project = @saved.value
pub live script = @saved.value.script
pub live widths = @saved.value.widths
pub live placeholders = @saved.value.placeholders
pub live boxes = @saved.value.boxes
pub live frame = @saved.value.frame

pub live font_table = read_font(@widths)
pub live placeholder_table = read_placeholders(@placeholders)
pub live box_table = read_boxes(@boxes)
pub live ruler = Ruler(@font_table.font, @placeholder_table)

pub live report = fit_script(@script, @frame, @ruler, table: @box_table)
pub live rewrites = rewrites_in(@report)

pub fn set_text(input: Input, text: Str) { @saved.change(it => it.set_text(input, text)) }

pub fn restore_sample() { @saved.set(sample) }

pub fn set_frame(next: Frame) { @saved.change(it => it.frame = next) }

// Returns false if the script has changed there since the excerpt was taken, or if the excerpt has
// a refusal for this text.
pub fn rewrite(excerpt: Excerpt, text: Str) -> Bool {
  @saved.change(it => {
    it.script = excerpt.replaced_in(it.script, text) else return false
    true
  })
}
