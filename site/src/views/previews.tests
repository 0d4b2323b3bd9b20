import test_tabs { css }
import ../page_helpers { boxes_in, open_sample_with, open_with, set_number }

with test_tabs

const script = """
  @mill Miller
  <red>The north bridge is out, \{hero}. You will have
  to go</red> around by the mill, sadly.

  @inn Marta
  Stay?
  > Yes, for one night
  """

test "each caption gives its box's width and why it ends there" {
  tab = open_with(script)
  set_number(tab, "Lines", 1)
  expect tab.texts(css("figcaption")) == [
    "Fits · 128 of 160 px · sentence end · color carried on",
    "Fits · 156 of 160 px · clause end",
    "Fits · 24 of 160 px",
    "Doesn't fit · 80 of 160 px · 2 lines",
  ]
  expect tab.texts(css(".problems li")) == [
    "Doesn't fit The question and its choices take 2 lines, and a box has 1. Offer fewer choices.",
  ]
  expect tab.count(css(".spill")) == 1
}

test "the old breaks can be shown, with what spills out of them" {
  tab = open_with(script)
  expect tab.count(css(".spill")) == 0
  tab.click("As pasted")
  expect boxes_in(tab)[0]
    == "The north bridge is out, WWWWWW. You will have / to go around by the mill, sadly."
  expect tab.texts(css("figcaption"))[0] == "Doesn't fit · 184 of 160 px"
  expect (tab.attribute(css(".spill"), "x"), tab.attribute(css(".spill"), "width")) == ("160", "26")
}

test "a choice on two lines is drawn as one, but as two where it's shown as pasted" {
  tab = open_with("Will you stay?\n> Yes, I would\nlike that\n> No")
  expect boxes_in(tab) == ["Will you stay? / Yes, I would like that / No"]
  expect tab.texts(css("figcaption")) == ["Fits · 96 of 160 px"]
  tab.click("As pasted")
  expect boxes_in(tab) == ["Will you stay? / Yes, I would / like that / No"]
  expect tab.texts(css("figcaption")) == ["Doesn't fit · 56 of 160 px · 4 lines"]
}

test "everyday names change the picture, but not the breaks or the verdict" {
  tab = open_with(`{hero} ` + "x".repeat(34))
  tab.click("Everyday")
  expect boxes_in(tab) == ["Ren / " + "x".repeat(34)]
  expect tab.texts(css("figcaption")) == ["Fits · 136 of 160 px"]
}

test "a box with an unknown placeholder isn't marked as fitting" {
  tab = open_with(`Good {pet}!`)
  expect boxes_in(tab) == ["Good ??????!"]
  expect tab.texts(css("figcaption")) == ["Can't measure"]
}

test "a search finds a speaker, or a phrase across a break and a color" {
  tab = open_with(script)
  tab.type("Find a message", "have to go around")
  expect tab.texts(css(".message h2")) == ["mill"]
  tab.type("Find a message", "marta")
  expect tab.texts(css(".message h2")) == ["inn"]
  tab.type("Find a message", "dragon")
  expect tab.is_visible("No message has “dragon” in it.")
}

test "a very long message is drawn a few boxes at a time" {
  tab = open_with("Go.[page]".repeat(30))
  expect boxes_in(tab).size == 24
  tab.click("Show more of its 30 boxes")
  expect boxes_in(tab).size == 30
}

test "a box is drawn at the game's size and in its colors, and spills only past its last pixel" {
  tab = open_with("<color=#102030>" + "x".repeat(40) + "</color>")
  expect tab.count(css(".spill")) == 0
  expect tab.attribute(css(".ink"), "fill") == "rgb(16 32 48)"

  // The border is 160 px and two margins of 8 across, less its corners, whatever spills over it.
  tab.type("Script text", "x".repeat(50))
  expect tab.attribute(css(".game-box"), "viewBox") == "0 0 216 53"
  expect tab.attribute(css(".outline"), "d") == "M1 0h174v1h1v51h-1v1h-174v-1h-1v-51h1z"
}

test "a caption wraps between its parts, and never inside one or past its box" {
  row = "sign = {each(32, 64, 80, 100)} x 1, max 1, keep for @a"
  tab = open_with("@a\n<red>So\nwe\ngo[box]on\nup[page]now", boxes: row)
  one_line = tab.bounding_box(css("figure:first-child figcaption b")).height
  for figure in 1..=2 {
    within = "figure:nth-child({figure}) figcaption"
    caption = tab.bounding_box(css(within))
    parts = tab.count(css("{within} > *"))
    expect parts == tab.texts(css(within))[0].split_text(" · ").list().size
    expect caption.height > 1.5 * one_line
    for at in 1..=parts {
      part = tab.bounding_box(css("{within} > :nth-child({at})"))
      expect part.height < 1.5 * one_line and part.x + part.width <= caption.x + caption.width
    }
  }
}

test "a preview gives the advice for its first four problems, and the list gives it for all" {
  tab = open_sample_with(`@a / {a} {b} {c} {d} {e} {f}`)
  advice = "abcdef".char_list().map(name => "\{{name}} has no values. Add it under Placeholders.")
  expect tab.texts(css(".problems li"))
    == advice[..4].map(it => "Can't measure {it}") + ["And 2 more."]
  tab.click("Needs a rewrite 1")
  expect tab.texts(css("tbody .advice")) == [advice.join(" ")]
}
