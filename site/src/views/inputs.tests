import test_tabs { css, open_tab, wait }
import ../page_helpers { boxes_in, open_with, set_number }

with test_tabs

const speech = "The north bridge is out, \{hero}. You will have to go around by the mill."

test "the previews follow the size of the box" {
  tab = open_with(speech)
  expect boxes_in(tab)
    == ["The north bridge is out, WWWWWW. / You will have to go around by the mill."]
  set_number(tab, "Lines", 1)
  expect boxes_in(tab)
    == ["The north bridge is out, WWWWWW.", "You will have to go around by the mill."]
  tab.type("Slide the box width", "288")
  expect boxes_in(tab)
    == ["The north bridge is out, WWWWWW. You will have to go around by the mill."]
  expect tab.value("Box width") == "288"
}

test "a wide cursor leaves less room for a choice" {
  tab = open_with("Stay?\n> " + "y".repeat(30))
  set_number(tab, "Choice indent", 40)
  expect tab.texts(css("figcaption")) == ["Fits · 160 of 160 px"]
  set_number(tab, "Choice indent", 41)
  expect tab.texts(css("figcaption")) == ["Doesn't fit · 161 of 160 px"]
}

test "a size that makes no sense is turned down" {
  tab = open_with(speech)
  set_number(tab, "Lines", 0)
  set_number(tab, "Box width", 5)
  tab.reload()
  expect (tab.value("Lines"), tab.value("Box width")) == ("3", "160")
}

test "a mistake in a table is listed by its line, and counted on its tab" {
  tab = open_with("")
  tab.click("Letter widths")
  tab.type("Table of letter widths", "a 4\n\na 5")
  expect tab.texts(css(".mistakes li"))
    == ["Line 3: “a” was already 4 px wide. The greater width is used."]
  expect tab.is_visible("Letter widths 1")
}

test "only a table's first five mistakes are listed, but its tab counts them all" {
  tab = open_with("")
  tab.click("Letter widths")
  tab.type("Table of letter widths", "wrong\n".repeat(7))
  advice = "Write the letters, a space, and a width from 0 to 255, as in “ABC 6”."
  expect tab.texts(css(".mistakes li"))
    == List.filled_by(5, at => "Line {at + 1}: {advice}") + ["And 2 more."]
  expect tab.is_visible("Letter widths 7")
}

test "the work outlasts a reload, and shows in another tab" {
  tab = open_with("")
  tab.type("Script text", "Hello.")
  tab.reload()
  expect tab.value("Script text") == "Hello."
  other = open_tab("/")
  other.type("Script text", "Goodbye.")
  expect tab.value("Script text") == "Goodbye." and boxes_in(tab) == ["Goodbye."]
}

test "the fitter still works when the browser can't save" {
  tab = open_with("Hello.")
  tab.set_storage_full(true)
  tab.type("Script text", "Hello again, and goodbye.")
  set_number(tab, "Box width", 60)
  expect boxes_in(tab) == ["Hello again, / and goodbye."]
}

test "a long script is fitted at a pause in the typing, or as soon as the field is left" {
  set_time_limit(2m)
  rest = "\n\n{speech}".repeat(3000)
  tab = open_with("Hello.")
  tab.press_in("Script text", "ctrl+a")
  tab.paste("Script text", "One." + rest)
  expect boxes_in(tab)[0] == "Hello."
  wait(1s)
  expect boxes_in(tab)[0] == "One."
  expect tab.count(css(".message")) < 50

  tab.press_in("Script text", "ctrl+a")
  tab.paste("Script text", "Two." + rest)
  tab.click("Placeholders")
  expect boxes_in(tab)[0] == "Two."
}

// It's just long enough for the fitter to wait for a pause in the typing.
const long_script = "Hello.\n\n// {"x".repeat(20_000)}"

test "what was just typed into a long script outlasts a reload" {
  tab = open_with(long_script)
  tab.press_in("Script text", "ctrl+a")
  tab.paste("Script text", "Oh! {long_script}")
  expect boxes_in(tab) == ["Hello."]
  tab.reload()
  expect boxes_in(tab) == ["Oh! Hello."]
}

type Leaving = close | go_elsewhere | change_tab | narrow_window | hide

test "however the editor leaves a long script, what they just typed is kept" {
  set_time_limit(2m)
  tab = open_with(long_script)
  tab.press_in("Script text", "ctrl+a")
  tab.paste("Script text", "Oh! {long_script}")
  match each(Leaving.all) {
    :close => tab.close()
    :go_elsewhere => tab.visit("/?again")
    :change_tab => tab.click("Placeholders")
    :narrow_window => {
      // This replaces the field, but the page lives on to save it at the usual pause.
      tab.resize(400, 800)
      wait(1s)
    }
    :hide => tab.hide()
  }

  expect boxes_in(open_tab("/")) == ["Oh! Hello."]
}

test "the chart shows the widths that were read, and the letters that still need one" {
  tab = open_with("ab éa")
  tab.click("Letter widths")
  tab.type("Table of letter widths", "b 7\na=3")
  expect tab.texts(css(".chart li")) == ["a 3", "b 7"]
  expect tab.texts(css(".missing")) == ["The script needs a width for: space é"]
}

test "the letters that need a width include all that a placeholder in the script can hold" {
  tab = open_with(`{hero} é`)
  tab.click("Placeholders")
  tab.type("Table of placeholders", "hero = Zoë | up to 6 of A-Z à-â\nunused = ß")
  tab.click("Letter widths")
  expect tab.texts(css(".missing")) == ["The script needs a width for: ë à á â é"]
}

test "each placeholder is listed with its widest value and its uses" {
  tab = open_with("\{hero} and \{pet}?\n> \{hero}")
  tab.click("Placeholders")
  tab.type("Table of placeholders", "hero = Ren | up to 5 of W\nitem = Hat | Sword\ncafe = Café")
  expect tab.texts(css(".inputs tbody tr"))
    == [`{hero} WWWWW 20 2`, `{item} Sword 20 0`, `{cafe} Café ? 0`, `{pet} No values ? 1`]
}

test "no placeholder is measured until a row with no name is mended" {
  tab = open_with("Hello, \{hero}!\n\nGood night.")
  tab.click("Placeholders")
  tab.type("Table of placeholders", "hero = Ren\nhero: up to 6 of A-Z")
  expect tab.texts(css("figcaption")) == ["Can't measure", "Fits · 44 of 160 px"]
  expect tab.has_text(css(".problems"), "Line 2 of the placeholders")
  expect tab.texts(css(".inputs tbody tr")) == [`{hero} Ren ? 1`]
  tab.type("Table of placeholders", "hero = Ren\nhero = up to 6 of A-Z")
  expect tab.texts(css("figcaption")) == ["Fits · 56 of 160 px", "Fits · 44 of 160 px"]
}
