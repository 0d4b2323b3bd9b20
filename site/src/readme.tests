// The example in README.md runs as it's shown there.
import test_tabs { open_tab }

const readme: Str = embed "../../README.md"

test "pasting the example's four texts gives its fitted script and its list" with test_tabs {
  // Every other part is inside a fence.
  parts = readme.split_text("```\n").list()
  [_, script, _, widths, _, placeholders, _, boxes, _, fitted, _, list, _] =
    parts[..] else panic("not six blocks")

  tab = open_tab("/")
  for (panel, field, text) in [
    ("Script", "Script text", script),
    ("Letter widths", "Table of letter widths", widths),
    ("Placeholders", "Table of placeholders", placeholders),
    ("Boxes", "Table of boxes", boxes),
  ] {
    tab.click(panel)
    tab.type(field, text)
  }

  tab.click("Download the fitted script")
  tab.click("Needs a rewrite 1")
  tab.click("Download the list")
  expect tab.downloads()[0].text() == fitted
  expect tab.downloads()[1].text().lines() == list.lines()

  tab.click("Rewrite chest_01")
  tab.type("Message text", "You found a rusty key!")
  tab.click("Save to the script")
  expect tab.is_visible("Every box fits, and nothing needs a rewrite.")
}
