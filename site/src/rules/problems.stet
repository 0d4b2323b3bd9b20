// Why a message needs a rewrite. findings.stet looks for these, and advice.stet words them.
import ./markup { Color }

// How bad a problem is, worst first. An awkward message still works in the game.
pub table Severity | label: Str {
  overflow         | "Doesn't fit"
  unmeasured       | "Can't measure"
  broken           | "Broken code"
  awkward          | "Reads badly"
}

pub type Problem =
  | over_limit(boxes: Int, name: Text, limit: Int)
  | wide_line(line: Text, over: Int)
  | wide_choice(choice: Text, over: Int)
  | tall_box(opening: Text, lines: Int, choices: Int, room: Int)
  | parted_question
  | bad_box_row(line: Size)
  | nameless_row(line: Size)
  | unknown_placeholder(name: Text)
  | unmeasured_value(name: Text, example: Char)
  | missing_widths(List<Char>)
  | stray_sign(Char)
  | name_code(code: Text)
  | unopened_color(tag: Text)
  | unclosed_color(Color)
  | piled_colors
  | split_clause(before: Text, after: Text)
  | dropped_box(opening: Text)
  | question_scrap(words: Text)
  | old_hyphen(word: Text)
  | joined_to_last_choice(words: Text)

pub fn Problem.severity(self) -> Severity {
  match self {
    :over_limit(..) | :wide_line(..) | :wide_choice(..) | :tall_box(..) => :overflow
    :bad_box_row(_)
      | :nameless_row(_)
      | :unknown_placeholder(_)
      | :unmeasured_value(..)
      | :missing_widths(_) => :unmeasured
    :parted_question
      | :stray_sign(_)
      | :name_code(_)
      | :unopened_color(_)
      | :unclosed_color(_)
      | :piled_colors => :broken
    :split_clause(..)
      | :dropped_box(_)
      | :question_scrap(_)
      | :old_hyphen(_)
      | :joined_to_last_choice(_) => :awkward
  }
}

// Whether this is a reason for a box not to be marked as fitting.
pub spec fn Problem.is_misfit(self) -> Bool {
  @severity() is :overflow | :unmeasured
    or self is :stray_sign(_) | :name_code(_) | :parted_question
}
