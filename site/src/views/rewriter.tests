import test_tabs { css, open_tab }
import ../page_helpers { boxes_in, open_with }

with test_tabs

const script = """
  Hello.

  @gate Guard
  Would you like me to send a runner to her tower?
  > Yes
  > No

  Goodbye.
  """

const shorter = "@gate Guard\nShall I send a runner?\n> Yes\n> No"

test "a message is rewritten from the list until it fits" {
  tab = open_with(script)
  tab.click("Needs a rewrite 1")
  tab.click("Rewrite gate")
  expect tab.has_text(css("dialog [role=status]"), "Cut the question to 1 line.")
  expect tab.has_text(css("dialog [role=status]"), "begin at “Would you like”, and a [page] can")

  tab.type("Message text", shorter)
  expect boxes_in(tab, within: "dialog") == ["Shall I send a runner? / Yes / No"]
  expect tab.texts(css("dialog [role=status]")) == ["It fits, with nothing left to mend."]

  tab.click("Save to the script")
  expect tab.value("Script text") == "Hello.\n\n{shorter}\n\nGoodbye.\n"
  expect tab.is_visible("Every box fits, and nothing needs a rewrite.")
}

test "a rewrite opens and replaces the lines under the choices too" {
  message = "@gate Guard\nSend him?\n\n[menu 2]\n> Yes, I would\nlike that\n> No\n[end]"
  tab = open_with("Hello.\n\n{message}\n\nGoodbye.")
  tab.click("Rewrite gate")
  expect tab.value("Message text") == message
  expect boxes_in(tab, within: "dialog") == ["Send him? / Yes, I would like that / No"]

  tab.type("Message text", shorter)
  tab.click("Save to the script")
  expect tab.value("Script text") == "Hello.\n\n{shorter}\n\nGoodbye.\n"
}

test "a rewrite that's emptied can't be saved, and one that's canceled changes nothing" {
  tab = open_with(script)
  tab.click("Rewrite gate")
  tab.type("Message text", " ")
  expect tab.is_disabled("Save to the script") and tab.is_visible("There's no dialogue here yet.")
  tab.press("escape")
  expect tab.value("Script text") == script
  tab.click("Rewrite line 1")
  expect tab.value("Message text") == "Hello."
}

test "a rewrite doesn't overwrite what another tab has changed meanwhile" {
  tab = open_with(script)
  tab.click("Rewrite gate")
  tab.type("Message text", shorter)
  other = open_tab("/")
  other.type("Script text", "Other work.")
  tab.click("Save to the script")
  expect tab.has_text(css("dialog [role=alert]"), "The script was changed in another tab.")
  expect tab.value("Message text") == shorter and other.value("Script text") == "Other work."
}

test "each word's width and pause can be looked at" {
  tab = open_with(`Oh, <red>{hero}</red>! Come in.`)
  tab.click("Rewrite line 1")
  expect boxes_in(tab, within: "dialog") == ["Oh, WWWWWW! Come in."]
  tab.click("How it was measured")
  expect tab.texts(css(".words li")) == ["Oh, 12", `<red>{hero}</red>! 28`, "Come 16", "in. 12"]
  expect tab.texts(css(".words .before-clause span")) == ["Oh,"]
}

test "a rewrite whose colors pile up says so" {
  tab = open_with(script)
  tab.click("Rewrite gate")
  tab.paste("Message text", "<red>Go. ".repeat(101))
  expect tab.has_text(css("dialog [role=status]"), "more than 100 colors open at once")
}
