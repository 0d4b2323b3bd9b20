// How the page shows each message in its own kind of box.
import json
import test_tabs { BrowserTab, css, open_tab, wait }
import ../page_helpers { boxes_in, open_with, store_json }
import ../project { sample }

with test_tabs

// A picture has a margin of 8 px on each side, and is 13 px high for each line.
fn expect_drawn(tab: BrowserTab, within: Str, width: Int, lines: Int) {
  expect tab.attribute(css("{within} .game-box"), "viewBox") == "0 0 {width + 16} {13 * lines + 14}"
}

const shop = "@a Hilde\nStay?\n> Yes\n\n@b Pip\nStay?\n> Yes"
const shop_row = "shop = 100 x 2, indent 20 for Hilde"

test "a message is drawn and measured in its own box, whether it's fitted or as pasted" {
  tab = open_with(shop, boxes: shop_row)
  tab.click(each("Fitted", "As pasted"))
  expect tab.texts(css("figcaption")) == ["Fits · 32 of 100 px", "Fits · 20 of 160 px"]
  expect_drawn(tab, "[aria-label=a]", 100, 2)
  expect_drawn(tab, "[aria-label=b]", 160, 3)
  expect tab.texts(css(".box-name .badge")) == ["shop", "main"]
}

test "the box changes with the message as the script is played" {
  tab = open_with(shop, boxes: shop_row)
  tab.click("Play from a")
  wait(1s)
  expect_drawn(tab, "dialog", 100, 2)
  expect tab.attribute(css("dialog .cursor"), "d").map(path => path.starts_with("M13 ")) == true
  tab.click("Next")
  expect_drawn(tab, "dialog", 160, 3)
}

test "a word is too wide for its own message's box" {
  tab = open_with("@a Hilde\nOh {"x".repeat(26)}", boxes: shop_row)
  tab.click("Rewrite a")
  tab.click("How it was measured")
  expect tab.texts(css(".words .too-wide span")) == ["x".repeat(26)]
}

test "a box that's past the limit says so" {
  tab = open_with("@item\nOld.[page]Rusty.[page]\{pet}", boxes: "item = 100 x 2, max 1 for @item")
  expect tab.texts(css("figcaption")) == [
    "Fits · 16 of 100 px · page break",
    "Doesn't fit · past the limit of 1 box · 24 of 100 px · page break",
    "Doesn't fit · past the limit of 1 box",
  ]
  expect tab.texts(css(".problems li"))[0]
    .starts_with("Doesn't fit It needs 3 boxes, and item allows 1.")
  expect tab.texts(css(".stages li"))[3] == "1 of 3 boxes fit"
  tab.click("As pasted")
  expect tab.texts(css("figcaption"))[1] == "Doesn't fit · past the limit of 1 box · 24 of 100 px"
}

test "a bad row is reported at its line, and spoils the messages below it until it's mended" {
  tab = open_with(shop)
  tab.click("Boxes")
  tab.type("Table of boxes", "{shop_row}\npip = 120 by 3 for Pip")
  expect tab.is_visible("Boxes 1")
  expect tab.texts(css(".mistakes li b")) == ["Line 2:"]
  expect tab.texts(css("figcaption")) == ["Fits · 32 of 100 px", "Can't measure"]
  expect tab.texts(css(".problems li"))[0].starts_with("Can't measure Line 2 of the boxes")
  tab.type("Table of boxes", "{shop_row}\npip = 120 x 3 for Pip")
  expect tab.texts(css("figcaption")) == ["Fits · 32 of 100 px", "Fits · 20 of 120 px"]
}

test "the sample's chest is a popup, and its rewrite follows the heading" {
  tab = open_tab("/")
  tab.type("Find a message", "chest")
  expect tab.texts(css("figcaption")) == ["Fits · 127 of 140 px"]
  expect_drawn(tab, "[aria-label=chest_01]", 140, 1)
  popup = "popup 140 px × 1 line, at most 1 box"
  expect tab.texts(css(".box-name")) == [popup]
  tab.click("Rewrite chest_01")
  expect tab.texts(css("dialog .box-name")) == [popup]
  expect_drawn(tab, "dialog", 140, 1)
  tab.type("Message text", tab.value("Message text").replace("@chest_01", "@loot_01"))
  expect tab.texts(css("dialog .box-name")) == ["main 160 px × 3 lines"]
  expect_drawn(tab, "dialog", 160, 3)
}

test "a changed table outlasts a reload" {
  tab = open_with(shop)
  tab.click("Boxes")
  tab.type("Table of boxes", shop_row)
  tab.reload()
  tab.click("Boxes")
  expect tab.value("Table of boxes") == shop_row
  expect_drawn(tab, "[aria-label=a]", 100, 2)
}

test "work that was saved before there were boxes opens whole, with an empty table" {
  tab = open_tab("/")
  texts = [sample.script, sample.widths, sample.placeholders].map(text => json.encode(text))
  store_json(
    tab,
    "\{\"script\": {texts[0]}, \"widths\": {texts[1]}, \"placeholders\": {texts[2]}, "
      + `"frame": {"width": 208, "lines": 3, "choice_indent": 8}}`,
  )
  tab.reload()
  expect (tab.value("Script text"), tab.value("Box width")) == (sample.script, "208")
  tab.click("Boxes")
  expect tab.value("Table of boxes") == ""
  tab.type("Find a message", "chest")
  expect tab.texts(css("figcaption")) == ["Fits · 127 of 208 px"]
}

test "each row's messages are counted, and each pattern that matches nothing gets a warning" {
  headings = [
    "@sign_01 Marta", "@a Marta", "@b Elder Osk", "@c marta", "@d Marta's cat", "@old_sign_01", "",
  ]
  tab = open_with(headings.map(heading => "{heading}\nHello.").join("\n\n"))
  tab.click("Boxes")
  expect tab.is_visible("There are no rows yet, so every message gets the main box.")

  two_rows = "sign = 64 x 3 for @sign_*\nportrait=100x2 for Marta|Elder *"
  tab.type("Table of boxes", "{two_rows}\nthought = 120 x 3 for Pip")
  expect tab.texts(css(".inputs tbody tr")) == ["1 sign 1", "2 portrait 2", "3 thought 0"]
  expect tab.texts(css(".idle li")) == ["Line 3: “Pip” matches no message."]
  expect tab.texts(css(".stages li"))[3] == "7 of 7 boxes fit"

  tab.type("Table of boxes", "{two_rows}\nthought = 120 x 3 for *")
  expect tab.texts(css(".inputs tbody tr"))[2] == "3 thought 2"
  expect tab.count(css(".idle li")) == 0

  // Rows of one name are counted apart, and a pattern that comes too late still matches.
  tab.type("Table of boxes", "{two_rows}\n\nsign = 80 x 1 for @x | Marta | @old_* | Osk")
  expect tab.texts(css(".inputs tbody tr")) == ["1 sign 1", "2 portrait 2", "4 sign 1"]
  expect tab.texts(css(".idle li"))
    == ["Line 4: “@x” matches no message.", "Line 4: “Osk” matches no message."]
}
