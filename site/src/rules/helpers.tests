// What the tests of the rules share. Every helper that takes a script, here or in
// page_helpers.tests, reads a spaced slash as the end of a line, so two in a row leave a blank one.
import ../project { sample }
import ./box_table { read_boxes }
import ./font { read_font }
import ./layout { Frame }
import ./markup { tokens_of }
import ./placeholders { read_placeholders }
import ./report { Report, fit_script }
import ./rewrites { rewrites_in }
import ./ruler { Ruler }
import ./words { Word, words_of }

pub fn with_line_ends(script: Str) -> Text { script.replace(" / ", "\n") }

pub fn ruler_of(widths: Str, placeholders: Str) -> Ruler {
  Ruler(read_font(widths).font, read_placeholders(placeholders))
}

// Every letter is 1 px wide, so a width can be checked by counting. The hero's name takes 6.
pub fn counting_ruler() -> Ruler {
  letters = "abcdefghijklmnopqrstuvwxyzABCDEFGHIJKLMNOPQRSTUVWXYZ0123456789.,;:!?'\"-—…@>/<"
  ruler_of("{letters} 1\nspace 1", "hero = Ren | up to 6 of a-z")
}

pub fn words_in(text: Str) -> List<Word> { words_of(tokens_of(text)) }

pub const small_frame = Frame { width: 32, lines: 2, choice_indent: 2 }

// Fits a script in the small frame, where each letter is 1 px wide.
pub fn fit_small(source: Str) -> Report {
  fit_script(with_line_ends(source), small_frame, counting_ruler())
}

// Fits a script with the sample's widths and placeholders, in its main box of 160 px and 3 lines.
pub fn fit_as_sample(source: Str, boxes: Str = "") -> Report {
  fit_script(
    with_line_ends(source),
    sample.frame,
    ruler_of(sample.widths, sample.placeholders),
    table: read_boxes(boxes),
  )
}

// The same, and checks that a second fit changes nothing.
pub fn fitted_twice(source: Str, boxes: Str) -> Report {
  report = fit_as_sample(source, boxes: boxes)
  expect fit_as_sample(report.script(), boxes: boxes).script() == report.script()
  report
}

// The fitted script, with a slash for the end of each line.
pub fn text_in(report: Report) -> Text { report.script().trim().replace("\n", " / ") }

// Whether each box is marked as fitting.
pub fn marks_in(report: Report) -> List<Bool> {
  report.messages.flat_map(it => it.boxes.map(box => box.fits))
}

// Each row of the list of rewrites, as "message Label".
pub fn listed_in(report: Report) -> List<Text> {
  rewrites_in(report).map(row => "{row.message} {row.problem}")
}

// The same rows, as "Label: advice".
pub fn advice_in(report: Report) -> List<Text> {
  rewrites_in(report).map(row => "{row.problem}: {row.advice}")
}
