import ./helpers { fit_small, ruler_of, small_frame }
import ./report { fit_script }

fn problems_of(source: Str) -> List<Problem> {
  fit_small(source).messages.flat_map(fitted => fitted.problems)
}

fn advice_for(source: Str) -> List<Text> {
  fit_small(source).messages.flat_map(fitted => fitted.notes().map(note => note.advice))
}

expect problems_of("<red>Hello</red>, \{hero}. Stay?\n> Yes") == []

test "what's too wide is named, with the pixels to cut" {
  long = "x".repeat(29)
  expect problems_of("Oh, <red>{long}</red>\{hero} no") == [:wide_line("{long}\{hero}", 3)]
  expect advice_for("{long}long")
    == ["“{long}long” is 1 px too wide for a line, and a word is never split."]
  expect problems_of("Well?\n> a {long}") == [:wide_choice("a {long}", 1)]
}

test "a question that's too tall is told how many lines it can have" {
  advice = advice_for("Will you stay the night with us here?\n> Yes")
  expect advice == [
    "The question and its choices take 3 lines, and a box has 2. Cut the question to 1 line. It was taken to begin at “Will you stay”, and a [page] can mark a later start.",
  ]
  expect advice_for("Stay?\n> Yes\n> No")[0].ends_with("Offer fewer choices.")
}

test "a question is quoted from its own start, without codes or choices, however few its words" {
  long = "x".repeat(29)
  expect problems_of(
    "Hi. Sit. [face 2]<red>\{hero},</red> may we have the room for the night?\n> Yes"
  ) == [:tall_box(`{hero}, may we`, 2, 1, 2)]
  expect problems_of("Hi. Stay {long}?\n> Yes")
    == [:tall_box("Stay {long}?", 2, 1, 2), :question_scrap("Stay {long}?")]
  expect problems_of("Hi. Stay {long}?[page][end]\n> Yes")[0] == :tall_box("Stay {long}?", 2, 1, 2)
}

test "each gap in the tables is reported once" {
  expect problems_of(`é {pet} é {pet}`) == [:unknown_placeholder("pet"), :missing_widths(['é'])]
  ruler = ruler_of("a 1", "pet = aß")
  expect fit_script(`a {pet}`, small_frame, ruler).messages[0].problems
    == [:unmeasured_value("pet", 'ß'), :missing_widths([' '])]
}

test "a row with no name is reported once, and hides no other gap" {
  ruler = ruler_of("a? 1", "pet = aß\n| a")
  expect fit_script(`{pet}{town}`, small_frame, ruler).messages[0].problems
    == [:nameless_row(2), :unmeasured_value("pet", 'ß'), :unknown_placeholder("town")]
}

test "a name that can hold thousands of unmeasured letters is one short problem" {
  ruler = ruler_of("", "hero = up to 2 of \u{4e00}-\u{9fff}")
  [note] =
    fit_script(`{hero}`, small_frame, ruler).messages[0].notes()[..] else panic("not one problem")
  expect note.advice
    == `{hero} can hold letters that have no width, such as “一”. They're listed under Letter widths.`
}

test "only the first few of a line's unmeasured letters are named" {
  expect advice_for("あいうえおかきくけこさしすせ")[1].contains("“し” and 2 more.")
}

test "broken codes are reported" {
  expect problems_of("</red>a <gold>[b")
    == [:stray_sign('['), :unopened_color("red"), :unclosed_color(Color { tag: "gold" })]
  expect problems_of("Stay?[page]\n> Yes") == [:parted_question]
}

test "a clause that's longer than a box is reported" {
  expect problems_of(
    "Nobody ever came back from the old northern mines after the great flood came."
  ) == [:split_clause("mines", "after")]
}

test "a hyphen at an old break is reported, but a dash isn't" {
  expect problems_of("A moun-\ntain -\nor-- \nwell-[br]no, I-")
    == [:old_hyphen("moun-"), :old_hyphen("well-")]
}

test "a word that's split twice is reported once, even if once is in a choice" {
  expect problems_of("A moun-\ntain?\n> A moun-[br]tain") == [:old_hyphen("moun-")]
}

test "a hyphen or a page break under a choice is reported" {
  expect problems_of("> A moun-\ntain\n> I-") == [:old_hyphen("moun-")]
  expect problems_of("> Yes\n[page]\n> No") == [:parted_question]
}

test "all the words under the last choice are quoted, and no others" {
  expect problems_of("> Yes\nplease\n> No[br]thanks\n[end]") == []
  expect problems_of("> No\n[sound]\n<red>Go,</red>\n// Note\n[box]\n\{hero}.\n[end]")
    == [:joined_to_last_choice(`Go, {hero}.`)]
  expect problems_of("> No\n[page]\nGo.") == [:parted_question, :joined_to_last_choice("Go.")]
}

table Scrap | text: Str {
  word      | "word "
  long      | "wwwwwwwwwwwwwww"
  stop      | "So? "
  hero      | `{hero}`
  pet       | `{pet}`
  accent    | "é"
  sign      | "<"
  red       | "<red>"
  end_red   | "</red>"
  page      | "[page]"
  box       | "[box]"
  choice    | "\n> "
  line      | "\n"
}

test "a message is listed for its fit just when one of its boxes doesn't fit" (
  scraps: List<Scrap>,
) {
  source = scraps.map(scrap => "{scrap.text}").join("")
  for fitted in fit_small(source).messages {
    is_listed = fitted.problems.any(
      it => it.severity() is :overflow | :unmeasured or it is :stray_sign(_) | :parted_question
    )
    expect is_listed == fitted.boxes.any(box => not box.fits)
  }
}
