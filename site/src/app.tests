import test_tabs { css, open_blank_tab, open_tab }
import ./page_helpers { store_json }

with test_tabs

test "the page opens on a sample that's already fitted" {
  tab = open_tab("/")
  expect tab.texts(css("[aria-label=inn_01] .transcript")) == [
    "Welcome to the Sleeping Heron, / MMMMMM!",
    "Did you walk all the way from / Little Tillington? / A bed is 0000 crowns.",
    "Will you stay? / Yes, please / Not tonight",
  ]
  expect tab.is_visible("Needs a rewrite 3")
}

test "the notation is explained" {
  tab = open_tab("/")
  tab.click("Notation")
  expect tab.has_text(css("dialog"), "A break between boxes that you want to keep.")
  expect tab.has_text(css("dialog"), "Choices with just one or two words above them are listed")
  expect tab.has_text(css("dialog"), "RPG Maker's code for a name, and not an old break")
  expect tab.is_visible(`\n[1] \ni[3]`) and tab.is_visible(`\@ \> \/`)
  expect tab.has_text(css("dialog"), "no name before it, no placeholder can be measured")
  expect tab.has_text(css("dialog"), "The first row that matches takes the whole message")
  expect tab.has_text(css("dialog"), "the most boxes that one message may have")
  expect tab.has_text(css("dialog"), "a line ends at each of your line breaks")
  expect tab.is_visible("In the script")
  expect tab.has_text(css("dialog"), "It ends at the next @, or at a blank line, unless a choice")
  expect tab.has_text(css("dialog"), "goes on in the lines under it, up to a blank line")
  tab.press("escape")
  expect not tab.is_visible("In the script")
}

test "every tab fits a phone" {
  tab = open_blank_tab()
  tab.resize(360, 740)
  tab.visit("/")
  for name in [
    "As pasted", "Letter widths", "Placeholders", "Boxes", "Needs a rewrite 3", "Fitted script",
  ] {
    tab.click(name)
    expect not tab.overflows_horizontally(css("html"))
  }
}

test "all four inputs' tabs are in sight on a phone, even with mistakes counted on them" {
  tab = open_blank_tab()
  tab.resize(360, 740)
  tab.visit("/")
  for name in ["Letter widths", "Placeholders", "Boxes"] {
    tab.click(name)
    tab.type("Table of {name.lower_ascii()}", "wrong")
  }

  expect not tab.overflows_horizontally(css(".inputs [role=tablist]"))
  for name in ["Script", "Letter widths 1", "Placeholders 1", "Boxes 1"] {
    place = tab.bounding_box(name)
    expect place.x >= 0 and place.x + place.width <= tab.bounding_box("Open a file").x
  }
}

test "damaged saved work gives way to the sample" {
  tab = open_tab("/")
  store_json(
    tab,
    `{"script": "x", "widths": "", "placeholders": "", "frame": {"width": 0, "lines": 0, "choice_indent": 0}}`,
  )
  tab.reload()
  expect tab.value("Box width") == "160"
}

test "clicking and typing at random breaks nothing" {
  set_time_limit(3m)
  open_tab("/").run_random_steps(120)
}
