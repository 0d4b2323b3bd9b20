// Undo and redo only give a text that the field really had.
import random
import test_tabs { BrowserTab, css, open_tab }
import ../page_helpers { open_sample_with, store_project }
import ../project { Input, sample }

with test_tabs

fn paste_over(tab: BrowserTab, field: Str, text: Str) {
  tab.press_in(field, "ctrl+a")
  tab.paste(field, text)
}

const pasted = "@a Marta\nHello there.\n\n@b Pip\nBye."

test "undo and redo after a saved rewrite never mix two scripts" {
  set_time_limit(2m)
  tab = open_tab("/")
  paste_over(tab, "Script text", pasted)
  tab.click("Rewrite b")
  tab.type("Message text", "@b Pip\nBye now.")
  tab.click("Save to the script")
  rewritten = "@a Marta\nHello there.\n\n@b Pip\nBye now.\n"
  expect tab.value("Script text") == rewritten

  if each(false, true) { tab.focus("Script text") }
  for key in ["ctrl+z", "ctrl+shift+z"] {
    for _ in 0..3 {
      tab.press(key)
      expect tab.value("Script text") == rewritten
    }
  }
}

test "undo after a file is opened never mixes two tables" {
  tab = open_tab("/")
  tab.click("Placeholders")
  paste_over(tab, "Table of placeholders", "hero = Al")
  tab.add_file("names.txt", "text/plain", "hero = Ren".bytes)
  tab.type(css("input[type=file]"), "names.txt")
  tab.click("Replace")
  tab.press_in("Table of placeholders", "ctrl+z")
  expect tab.value("Table of placeholders") == "hero = Ren"
}

test "a run of typing is undone and redone as one step" {
  tab = open_tab("/")
  paste_over(tab, "Script text", pasted)
  for key in ["x", "y"] { tab.press(key) }
  tab.press("ctrl+z")
  expect tab.value("Script text") == pasted
  tab.press("ctrl+shift+z")
  expect tab.value("Script text") == "{pasted}xy"
}

test "a paste over the whole script is undone and redone, even after some typing" {
  tab = open_tab("/")
  paste_over(tab, "Script text", pasted)
  tab.press("ctrl+a")
  tab.press("x")
  for (key, text) in [
    ("ctrl+z", pasted),
    ("ctrl+z", sample.script),
    ("ctrl+shift+z", pasted),
    ("ctrl+shift+z", "x"),
  ] {
    tab.press(key)
    expect tab.value("Script text") == text
  }
}

test "a paste over the text in Rewrite is undone and redone" {
  tab = open_tab("/")
  tab.click("Rewrite inn_01")
  message = tab.value("Message text")
  paste_over(tab, "Message text", pasted)
  for (key, text) in [("ctrl+z", message[..]), ("ctrl+shift+z", pasted)] {
    tab.press(key)
    expect tab.value("Message text") == text
  }
}

test "what Rewrite draws and says follows an undo and a redo" {
  tab = open_sample_with("@a Marta / Hello. /  / @b Pip / Bye.")
  tab.click("Rewrite b")
  paste_over(tab, "Message text", "Bye now.")
  note = "The heading “@b Pip” is kept, unless you begin with another."
  expect tab.is_visible(note)

  tab.press("ctrl+z")
  expect tab.value("Message text") == "@b Pip\nBye." and not tab.is_visible(note)
  expect tab.texts(css("dialog figcaption")) == ["Fits · 18 of 160 px"]
  tab.press("ctrl+shift+z")
  expect tab.value("Message text") == "Bye now." and tab.is_visible(note)
  expect tab.texts(css("dialog figcaption")) == ["Fits · 39 of 160 px"]
}

test "an undo in a dialog leaves the script behind it alone, and its steps too" {
  tab = open_tab("/")
  paste_over(tab, "Script text", pasted)
  tab.click(each("Rewrite b", "Notation"))
  tab.press("ctrl+z")
  tab.press("escape")
  expect tab.value("Script text") == pasted
  tab.press_in("Script text", "ctrl+z")
  expect tab.value("Script text") == sample.script
}

type Act =
  | letter
  | enter
  | indent
  | erase
  | go_home
  | paste
  | paste_over
  | from_outside
  | undo
  | redo

// Undo and redo come up more often than the rest, so that several steps are taken in a row.
const acts = Act.all.list() + [Act.undo, Act.undo, Act.undo, Act.redo, Act.redo]

test "whatever is done to a field, undo and redo give a text that it had, and that text is saved" {
  set_time_limit(3m)
  input = each(Input.all)
  field = if input is :script { "Script text" } else { "Table of {input.noun}" }
  tab = open_tab("/")
  panel = css(".inputs [role=tab]", showing: input.label)
  tab.click(panel)
  tab.focus(field)
  var rng = random.new(u64(Int(input))), had = [tab.value(field)].list()
  for turn in 0..80 {
    act = acts[rng.below(acts.size)]
    match act {
      :letter => tab.press("x")
      :enter => tab.press("enter")
      :indent => tab.press("tab")
      :erase => tab.press("backspace")
      :go_home => tab.press("ctrl+home")
      :paste => tab.paste(field, "é {turn}\nand")
      :paste_over => paste_over(tab, field, "All {turn}\nis\n\nnew")
      :from_outside => {
        var project = sample
        project.set_text(input, "Outside {turn}\nwork")
        store_project(tab, project)
      }
      :undo => tab.press("ctrl+z")
      :redo => tab.press("ctrl+shift+z")
    }

    if act is :undo | :redo { expect had.has(tab.value(field)) }
    had.push(tab.value(field))
  }

  tab.reload()
  tab.click(panel)
  expect tab.value(field) == had[had.size - 1]
}
