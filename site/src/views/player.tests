import test_tabs { css, open_tab, wait }
import ../page_helpers { boxes_in, open_with }

with test_tabs

const script = """
  @one Marta
  Hello.[page]Come in.

  @empty

  @two Pip
  Is \{hero} here?
  > Yes
  """

test "a box is typed out, and a press finishes it before turning it" {
  tab = open_with(script)
  tab.click("Play from one")
  wait(85ms)
  expect boxes_in(tab, within: "dialog") == ["Hel"]
  tab.press("enter")
  expect boxes_in(tab, within: "dialog") == ["Hello."]
  tab.press("enter")
  wait(1s)
  expect boxes_in(tab, within: "dialog") == ["Come in."]
  expect tab.texts(css(".speaker, .place")) == ["Marta", "one · box 2 of 3"]
}

test "it plays from the chosen message with the chosen names, and closes at the end" {
  tab = open_with(script)
  tab.click("Everyday")
  tab.click("Play from two")
  wait(1s)
  expect boxes_in(tab, within: "dialog") == ["Is Ren here? / Yes"]
  expect tab.texts(css(".speaker, .place")) == ["Pip", "two · box 3 of 3"]
  tab.click("Finish")
  expect tab.count(css("dialog.theater")) == 0
}

test "going back stops at the first box" {
  tab = open_with(script)
  tab.click("Play from two")
  for _ in 0..4 { tab.press("left") }
  wait(1s)
  expect boxes_in(tab, within: "dialog") == ["Hello."]
}

test "it can still be left if another tab empties the script" {
  tab = open_with(script)
  tab.click("Play from two")
  open_tab("/").type("Script text", "")
  tab.click("Finish")
  expect tab.count(css("dialog.theater")) == 0
}
