// How the page shows a message that keeps its breaks.
import test_tabs { BrowserTab, css, open_tab }
import ../page_helpers { boxes_in }
import ../rules/helpers { with_line_ends }

with test_tabs

// The widths and placeholders are the sample's.
fn open_signs(script: Str, row: Str = "sign = 120 x 4, keep for @sign_*") -> BrowserTab {
  tab = open_tab("/")
  tab.type("Script text", with_line_ends(script))
  tab.click("Boxes")
  tab.type("Table of boxes", row)
  tab
}

test "a sign is shown with its breaks kept, until its heading is changed in Rewrite" {
  tab = open_signs("@sign_01 / North: Ashby / South: the mines")
  name = "sign 120 px × 4 lines, breaks kept"
  expect boxes_in(tab) == ["North: Ashby / South: the mines"]
  expect tab.texts(css("figcaption")) == ["Fits · 72 of 120 px"]
  expect tab.texts(css(".box-name")) == [name] and tab.count(css(".problems li")) == 0

  tab.click("Rewrite sign_01")
  expect tab.texts(css("dialog .box-name")) == [name]
  tab.type("Message text", tab.value("Message text").replace("@sign_01", "@post_01"))
  expect tab.texts(css("dialog .box-name")) == ["main 160 px × 3 lines"]
  expect boxes_in(tab, within: "dialog") == ["North: Ashby South: the mines"]
}

test "a kept [box] is captioned so, whatever comes before it, and counts as a pause" {
  tab = open_signs(
    "@sign_02 / <gold>On the / [box] / hill,</gold> / [box] / go. / [box] / Go. / [page] / Go."
  )
  expect tab.texts(css("figcaption")) == [
    "Fits · 28 of 120 px · kept break · color carried on",
    "Fits · 16 of 120 px · kept break",
    "Fits · 12 of 120 px · kept break",
    "Fits · 13 of 120 px · page break",
    "Fits · 13 of 120 px",
  ]
  expect tab.texts(css(".stages li"))
    == ["0 old breaks removed", "6 words measured", "4 of 4 splits at a pause", "5 of 5 boxes fit"]
}

test "a kept line or box that doesn't fit is drawn as it is, and listed" {
  tab = open_signs(
    `@sign_04 / Here lies / {hero} of {town} / @sign_05 / One / Two / Three / Four / Five`,
    row: "sign = 120 x 4, max 2, keep for @sign_*",
  )
  expect tab.texts(css(".box-name"))[0] == "sign 120 px × 4 lines, at most 2 boxes, breaks kept"
  expect tab.texts(css("figcaption"))
    == ["Doesn't fit · 129 of 120 px", "Doesn't fit · 26 of 120 px · 5 lines"]
  expect tab.count(css(".spill")) == 2 and tab.is_visible("Needs a rewrite 2")
  expect tab.texts(css(".problems li")) == [
    `Doesn't fit The line “{hero} of {town}” is 9 px too wide. Shorten it, or add a break.`,
    "Doesn't fit The box that begins “One Two Three” takes 5 lines, and a box has 4. Cut some, or add a [box].",
  ]
}
