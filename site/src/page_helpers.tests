import test_tabs { BrowserTab, css, open_tab }

// Every letter is 4 px wide, so a line of 160 px holds 40, and a test's answers can be counted.
const even_widths = """
  abcdefghijklmnopqrstuvwxyzABCDEFGHIJKLMNOPQRSTUVWXYZ0123456789.,!?' 4
  space 4
  """

pub fn open_with(script: Str) -> BrowserTab {
  tab = open_tab("/")
  tab.resize(1280, 1600)
  tab.click("Letter widths")
  tab.type("Table of letter widths", even_widths)
  tab.click("Placeholders")
  tab.type("Table of placeholders", "hero = Ren | up to 6 of W")
  tab.click("Script")
  tab.type("Script text", script)
  tab
}

// What each box inside some element says, with a slash between its lines.
pub fn boxes_in(tab: BrowserTab, within: Str = "main") -> List<Text> {
  tab.texts(css("{within} .transcript"))
}

pub fn set_number(tab: BrowserTab, label: Str, number: Int) {
  tab.type(label, "{number}")
  tab.press("enter")
}
