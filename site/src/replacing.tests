import test_tabs { css, open_tab }
import ./page_helpers { boxes_in, open_with, set_number }

with test_tabs

test "a file replaces the sample at once, but the editor's own script only when they agree" {
  tab = open_tab("/")
  tab.add_file("one.txt", "text/plain", "\u{feff}One.\r\n\r\nTwo.".bytes)
  tab.add_file("other.txt", "text/plain", "Other.".bytes)
  tab.drop_files(css(".drop-zone"), ["one.txt"])
  expect tab.value("Script text") == "One.\n\nTwo." and boxes_in(tab) == ["One.", "Two."]

  tab.drop_files(css(".drop-zone"), ["other.txt"])
  expect tab.is_visible("Replace your script with other.txt?")
  tab.click("Cancel")
  expect boxes_in(tab) == ["One.", "Two."]
  tab.drop_files(css(".drop-zone"), ["other.txt"])
  tab.click("Replace")
  expect boxes_in(tab) == ["Other."]
}

test "a file is opened into the tab that's showing" {
  tab = open_tab("/")
  tab.click("Letter widths")
  tab.add_file("font.csv", "text/csv", "a,9".bytes)
  tab.type(css("input[type=file]"), "font.csv")
  expect tab.texts(css(".chart li")) == ["a 9"]
}

test "a file in another encoding is refused, and nothing is lost" {
  tab = open_with("Mine.")
  tab.add_file("sjis.txt", "text/plain", [0x97, 0x45, 0x8e, 0xd2])
  tab.drop_files(css(".drop-zone"), ["sjis.txt"])
  expect tab.is_visible("sjis.txt isn't UTF-8 text. Save it as UTF-8, and open it again.")
  expect boxes_in(tab) == ["Mine."]
}

test "clearing the script keeps the tables, and the sample can be brought back" {
  tab = open_with("Mine.")
  tab.click("More")
  tab.click("Clear the script")
  tab.click("Clear")
  expect tab.value("Script text") == ""
  tab.type("Script text", `{hero}`)
  expect boxes_in(tab) == ["WWWWWW"]

  tab.click("More")
  tab.click("Go back to the sample")
  tab.click("Replace")
  expect boxes_in(tab)[0] == "Welcome to the Sleeping Heron, / MMMMMM!"
}

const sample_question = "Replace your script, tables and box with the sample?"

test "going back to the sample asks first if only the box's width was changed" {
  tab = open_tab("/")
  set_number(tab, "Box width", 208)
  for (answer, width) in [("Cancel", "208"), ("Replace", "160")] {
    tab.click("More")
    tab.click("Go back to the sample")
    expect tab.is_visible(sample_question)
    tab.click(answer)
    expect tab.value("Box width") == width
  }
}

test "whichever part of the sample was changed, going back asks first" {
  set_time_limit(2m)
  (panel, field, text) = each(
    ("Script", "Slide the box width", "96"),
    ("Script", "Lines", "4"),
    ("Script", "Choice indent", "0"),
    ("Script", "Script text", "Mine."),
    ("Letter widths", "Table of letter widths", "a 9"),
    ("Placeholders", "Table of placeholders", "hero = Al"),
    ("Boxes", "Table of boxes", "sign = 64 x 3 for @sign_*"),
  )
  tab = open_tab("/")
  tab.click(panel)
  tab.type(field, text)
  tab.click("More")
  tab.click("Go back to the sample")
  expect tab.is_visible(sample_question)
  tab.click("Cancel")
  expect tab.value(field) == text
}

test "nothing is asked when none of the editor's work would go" {
  tab = open_tab("/")
  tab.click("More")
  tab.click("Go back to the sample")
  expect not tab.is_visible(sample_question)

  set_number(tab, "Box width", 208)
  tab.click("More")
  tab.click("Clear the script")
  expect (tab.value("Script text"), tab.value("Box width")) == ("", "208")
}

test "a file replaces the editor's own table of boxes only when they agree" {
  tab = open_with("@a Pip\nOne two three.", boxes: "wide = 200 x 1 for Pip")
  tab.click("Boxes")
  tab.add_file("boxes.txt", "text/plain", "narrow = 32 x 2 for Pip".bytes)
  tab.drop_files(css(".drop-zone"), ["boxes.txt"])
  expect tab.is_visible("Replace your boxes with boxes.txt?")
  expect boxes_in(tab) == ["One two three."]
  tab.click("Replace")
  expect boxes_in(tab) == ["One two / three."]
}
