import test_tabs { css, open_tab }

with test_tabs

test "the page opens on a sample that's already fitted" {
  tab = open_tab("/")
  expect tab.texts(css("[aria-label=chest_01] .transcript")) == ["You found a Phoenix Feather!"]
}
