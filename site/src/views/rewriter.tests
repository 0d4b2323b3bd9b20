import test_tabs { BrowserTab, css, open_tab }
import ../page_helpers { boxes_in, open_sample_with, open_with }

with test_tabs

const script = """
  Hello.

  @gate Guard
  Would you like me to send a runner to her tower?
  > Yes
  > No

  Goodbye.
  """

const shorter = "@gate Guard\nShall I send a runner?\n> Yes\n> No"

test "a message is rewritten from the list until it fits" {
  tab = open_with(script)
  tab.click("Needs a rewrite 1")
  tab.click("Rewrite gate")
  expect tab.has_text(css("dialog [role=status]"), "Cut the question to 1 line.")
  expect tab.has_text(css("dialog [role=status]"), "begin at “Would you like”, and a [page] can")

  tab.type("Message text", shorter)
  expect boxes_in(tab, within: "dialog") == ["Shall I send a runner? / Yes / No"]
  expect tab.texts(css("dialog [role=status]")) == ["It fits, with nothing left to mend."]

  tab.click("Save to the script")
  expect tab.value("Script text") == "Hello.\n\n{shorter}\n\nGoodbye.\n"
  expect tab.is_visible("Every box fits, and nothing needs a rewrite.")
}

test "a rewrite opens and replaces the lines under the choices too" {
  message = "@gate Guard\nSend him?\n\n[menu 2]\n> Yes, I would\nlike that\n> No\n[end]"
  tab = open_with("Hello.\n\n{message}\n\nGoodbye.")
  tab.click("Rewrite gate")
  expect tab.value("Message text") == message
  expect boxes_in(tab, within: "dialog") == ["Send him? / Yes, I would like that / No"]

  tab.type("Message text", shorter)
  tab.click("Save to the script")
  expect tab.value("Script text") == "Hello.\n\n{shorter}\n\nGoodbye.\n"
}

test "a rewrite that's emptied can't be saved, and one that's canceled changes nothing" {
  tab = open_with(script)
  tab.click("Rewrite gate")
  tab.type("Message text", " ")
  expect tab.is_disabled("Save to the script") and tab.is_visible("There's no dialogue here yet.")
  tab.press("escape")
  expect tab.value("Script text") == script
  tab.click("Rewrite line 1")
  expect tab.value("Message text") == "Hello."
}

test "a rewrite doesn't overwrite what another tab has changed meanwhile" {
  tab = open_with(script)
  tab.click("Rewrite gate")
  tab.type("Message text", shorter)
  other = open_tab("/")
  other.type("Script text", "Other work.")
  tab.click("Save to the script")
  expect tab.has_text(css("dialog [role=alert]"), "The script was changed in another tab.")
  expect tab.value("Message text") == shorter and other.value("Script text") == "Other work."
}

test "each word's width and pause can be looked at" {
  tab = open_with(`Oh, <red>{hero}</red>! Come in.`)
  tab.click("Rewrite line 1")
  expect boxes_in(tab, within: "dialog") == ["Oh, WWWWWW! Come in."]
  tab.click("How it was measured")
  expect tab.texts(css(".words li")) == ["Oh, 12", `<red>{hero}</red>! 28`, "Come 16", "in. 12"]
  expect tab.texts(css(".words .before-clause span")) == ["Oh,"]
}

test "a rewrite whose colors pile up says so" {
  tab = open_with(script)
  tab.click("Rewrite gate")
  tab.paste("Message text", "<red>Go. ".repeat(101))
  expect tab.has_text(css("dialog [role=status]"), "more than 100 colors open at once")
}

fn fitted_script(tab: BrowserTab) -> Text {
  tab.click("Download the fitted script")
  tab.downloads()[0].text()
}

test "a rewrite with no heading keeps the message's own, and so stays a message" {
  tab = open_with("@a Marta\nHello there, and welcome.\n{each("", "\n")}@b Pip\nBye.")
  tab.click("Rewrite b")
  tab.type("Message text", "Bye now.")
  tab.click("Save to the script")
  expect fitted_script(tab) == "@a Marta\nHello there, and welcome.\n\n@b Pip\nBye now.\n"
}

test "a rewrite can add a message, and the first keeps the old heading" {
  tab = open_sample_with("@a Marta / Hello. /  / @b Pip / Bye.")
  tab.click("Rewrite a")
  tab.type("Message text", "Hi.\n\n@a2 Marta\nCome in.")
  expect boxes_in(tab, within: "dialog") == ["Hi.", "Come in."]
  expect tab.count(css("dialog .box-name")) == 2
  expect tab.is_visible("The heading “@a Marta” is kept, unless you begin with another.")
  tab.click("Save to the script")
  expect tab.value("Script text") == "@a Marta\nHi.\n\n@a2 Marta\nCome in.\n\n@b Pip\nBye.\n"
}

test "a rewrite is measured under the old heading, until another is typed" {
  tab = open_tab("/")
  tab.click("Rewrite chest_01")
  found = `You found {item} in the old chest!`
  tab.type("Message text", found)
  expect tab.has_text(css("dialog .box-name"), "popup")
  expect tab.has_text(css("dialog [role=status]"), "It needs 2 boxes, and popup allows 1.")
  expect tab.is_visible("The heading “@chest_01” is kept, unless you begin with another.")

  tab.type("Message text", "@note_01\n{found}")
  expect tab.texts(css("dialog .box-name")) == ["main 160 px × 3 lines"]
  expect tab.texts(css("dialog [role=status]")) == ["It fits, with nothing left to mend."]
  expect not tab.has_text(css("dialog"), "is kept")
}

test "a rewrite that would join a neighbor can't be saved, and the dialog says why" {
  (title, text, reason) = each(
    (
      "line 4",
      "> Yes",
      "This can't be saved, since its choices would join the message above, “@a Marta”. Put a question or a heading above them.",
    ),
    (
      "a",
      "@a Marta",
      "This can't be saved, since the message below would join its last heading. Write something under that heading.",
    ),
  )
  source = "@a Marta\nStay?\n\nBye."
  tab = open_with(source)
  tab.click("Rewrite {title}")
  tab.type("Message text", text)
  expect tab.texts(css("dialog [role=status]")) == [reason]
  expect tab.is_disabled("Save to the script")
  expect tab.value("Message text") == text and tab.value("Script text") == source
}

test "a rewrite isn't joined to a neighbor that another tab has just changed" {
  tab = open_with("Hello.\n\nBye.")
  tab.click("Rewrite line 3")
  tab.type("Message text", "Bye now.")
  other = open_tab("/")
  other.type("Script text", "Hello.\nAnd\nBye.")
  tab.click("Save to the script")
  expect tab.has_text(css("dialog [role=alert]"), "The script was changed in another tab.")
  expect other.value("Script text") == "Hello.\nAnd\nBye."
}
