import test_tabs { css, open_tab }

with test_tabs

test "the page opens on a sample that's already fitted" {
  tab = open_tab("/")
  expect tab.attribute(css("[aria-label=chest_01] .game-box"), "aria-label")
    == "MMMMMM found a Phoenix Feather!"
}
