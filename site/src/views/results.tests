import csv
import test_tabs { css }
import ../page_helpers { open_sample_with, open_with, set_number }

with test_tabs

const script = """
  @mill Miller
  Halt! <red>The north bridge
  is out, \{hero}. Go
  [box]
  around by the mill.</red>

  @mine Old Tom
  Nobody ever came back from the old northern mines.
  [page]
  Ever.

  Stay?
  > Yes
  """

test "the stages add up what they did" {
  tab = open_with(script)
  set_number(tab, "Lines", 1)
  expect tab.texts(css(".stages li"))
    == ["2 old breaks removed", "24 words measured", "2 of 3 splits at a pause", "5 of 6 boxes fit"]
}

test "the messages that need a rewrite are listed, and can be downloaded" {
  tab = open_with(script)
  tab.click("Needs a rewrite")
  expect tab.is_visible("Every box fits, and nothing needs a rewrite.")

  set_number(tab, "Lines", 1)
  expect tab.is_visible("Needs a rewrite 2")
  split = "A box has to end mid-clause, between “back” and “from”. Shorten the sentence, or give it a pause."
  tall = "The question and its choices take 2 lines, and a box has 1. Offer fewer choices."
  expect tab.texts(css("tbody tr")) == [
    "mine Old Tom 7 Reads badly {split} main Rewrite",
    "line 12 12 Doesn't fit {tall} main Rewrite",
  ]

  tab.click("Download the list")
  expect tab.downloads()[0].text().lines() == [
    "Line,Message,Speaker,Problem,What to do,Box",
    "7,mine,Old Tom,Reads badly,\"{split}\",main",
    "12,line 12,,Doesn't fit,\"{tall}\",main",
  ]
}

test "words that were joined to the last choice are listed, and their old break is counted" {
  tab = open_with("Stay?\n> Yes\n> No\nSuit yourself.")
  expect tab.texts(css(".stages li"))[0] == "1 old breaks removed"
  tab.click("Needs a rewrite 1")
  expect tab.texts(css("tbody tr")) == [
    "line 1 1 Reads badly “Suit yourself.” was joined to the last choice. A blank line above it would begin a new message. main Rewrite",
  ]
}

test "the fitted script that's shown is the one that's copied and downloaded" {
  tab = open_with("@a Tom\n<red>The north bridge is out.\nGo around\nby the mill.</red>\n\n\{pet}")
  set_number(tab, "Lines", 1)
  fitted = "@a Tom\n<red>The north bridge is out.</red>\n[box]\n<red>Go around by the mill.</red>\n\n\{pet}\n"
  tab.click("Fitted script")
  expect tab.has_text(css(".results"), "<red>Go around by the mill.</red>")
  tab.click("Copy code")
  expect tab.copied() == fitted
  tab.click("Download the fitted script")
  expect tab.downloads()[0].text() == fitted
  expect tab.is_visible("Downloaded, with 1 message still to rewrite.")
}

test "with no script, the page says what to do" {
  tab = open_with("// Just a comment")
  expect tab.is_visible("Paste a script or open one, and its boxes will appear here.")
  expect tab.is_disabled("Download the fitted script")
}

test "a code by itself isn't counted as a word" {
  tab = open_with("Bye now.[page][end]")
  expect tab.texts(css(".stages li"))[1] == "2 words measured"
}

test "a message whose colors pile up is listed and downloaded, and can be rewritten" {
  piled = "<c2>Go<c0> now.\n".repeat(51)
  tab = open_with("Hello.\n\n{piled}\nGood\nnight.")
  expect tab.texts(css("figcaption")) == ["Fits · 24 of 160 px", "Fits · 44 of 160 px"]
  tab.click("Download the fitted script")
  expect tab.downloads()[0].text() == "Hello.\n\n{piled}\nGood night.\n"

  tab.click("Needs a rewrite 1")
  expect tab.texts(css("tbody tr")) == [
    "line 3 3 Broken code This message has more than 100 colors open at once, so it's left as it was pasted. Close each <color> with </color>, write any other code in [square brackets], and leave a blank line between messages. main Rewrite",
  ]
  tab.click("Rewrite line 3")
  expect tab.value("Message text") == piled.trim()
  expect not tab.is_visible("There's no dialogue here yet.")
  tab.type("Message text", "[c2]Go[c0] now.")
  tab.click("Save to the script")
  tab.click("Previews")
  expect tab.texts(css(".transcript")) == ["Hello.", "Go now.", "Good night."]
}

test "such a message has no preview as pasted, but is still searched and counted" {
  tab = open_with("Hello.\n\n" + "<c2>Go<c0> now, \{hero}.[box]\n".repeat(51))
  tab.click("As pasted")
  expect tab.texts(css(".transcript")) == ["Hello."]
  tab.type("Find a message", "go now")
  expect tab.texts(css(".message h2")) == ["line 3"]
  tab.click("Placeholders")
  expect tab.texts(css(".inputs tbody tr")) == [`{hero} WWWWWW 24 51`]
}

test "the page opens on a saved script of 15,000 lines whose tags never close" {
  set_time_limit(2m)
  source = "Welcome to the <c2>Sleeping Heron<c0>, friend!\n".repeat(15_000)
  tab = open_with(source)
  tab.reload()
  expect tab.is_visible("Needs a rewrite 1")
  tab.click("Download the fitted script")
  expect tab.downloads()[0].text() == source
}

test "the list and its CSV end with the name of each message's box" {
  tab = open_with("@item_03\nOld. [page] Rusty.", boxes: "item = 100 x 2, max 1 for @item_*")
  tab.click("Needs a rewrite 1")
  advice =
    "It needs 2 boxes, and item allows 1. Shorten it, or remove any [page] that it can do without."
  expect tab.texts(css("tbody tr")) == ["item_03 1 Doesn't fit {advice} item Rewrite"]
  tab.click("Download the list")
  expect tab.downloads()[0].text().lines()[1] == "1,item_03,,Doesn't fit,\"{advice}\",item"
}

const four_labels = `@a Old "Bo", Jr. / {pet} /  / @b / So moun- / tain. /  / @c / Hi <red>you.`
  + " /  / @d / N{"O".repeat(40)}"

test "each label has its color in the list, and is read back from the CSV" {
  tab = open_sample_with(four_labels)
  tab.click("Needs a rewrite 4")
  labels: List<Text> = ["Can't measure", "Reads badly", "Broken code", "Doesn't fit"]
  expect tab.texts(css("tbody td:nth-child(2)")) == ["1", "4", "8", "11"]
  expect tab.texts(css("tbody .badge")) == labels
  expect tab.texts(css("tbody .badge.warning")) == ["Reads badly"]
  expect tab.texts(css("tbody .badge.danger")) == ["Can't measure", "Broken code", "Doesn't fit"]

  tab.click("Download the list")
  rows = csv.rows(tab.downloads()[0].text(), ',')
  expect rows[1..].map(row => row[3]) == labels and rows[1][2] == `Old "Bo", Jr.`
}

test "the list is sorted and searched by the labels that it shows" {
  tab = open_sample_with(four_labels)
  tab.click("Needs a rewrite 4")
  tab.click("Problem")
  expect tab.texts(css("tbody .badge"))
    == ["Broken code", "Can't measure", "Doesn't fit", "Reads badly"]
  tab.type("Search the list", "badly")
  expect tab.texts(css("tbody .badge")) == ["Reads badly"]
  tab.type("Search the list", "awkward")
  expect tab.count(css("tbody .badge")) == 0
}
