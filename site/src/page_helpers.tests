import json
import test_tabs { BrowserTab, css, open_tab }
import ./project { Project, sample }
import ./rules/helpers { with_line_ends }

// The key isn't taken from workspace.stet, since a change to it there would lose everyone's work.
pub fn store_json(tab: BrowserTab, saved: Str) { tab.store(:local, "dialogue-box-fitter", saved) }

// The page hears this as another tab's edit.
pub fn store_project(tab: BrowserTab, project: Project) { store_json(tab, json.encode(project)) }

// Every letter is 4 px wide, so a line of 160 px holds 40, and a test's answers can be counted.
const even_widths = """
  abcdefghijklmnopqrstuvwxyzABCDEFGHIJKLMNOPQRSTUVWXYZ0123456789.,!?' 4
  space 4
  """

pub fn open_with(script: Str, boxes: Str = "") -> BrowserTab {
  tab = open_tab("/")
  tab.resize(1280, 1200)
  project = Project {
    ..sample,
    script: with_line_ends(script),
    widths: even_widths,
    placeholders: "hero = Ren | up to 6 of W",
    boxes,
  }

  store_project(tab, project)
  tab
}

// The same, but with the sample's widths and placeholders.
pub fn open_sample_with(script: Str) -> BrowserTab {
  tab = open_tab("/")
  tab.resize(1280, 1200)
  store_project(tab, Project { ..sample, script: with_line_ends(script) })
  tab
}

// What each box inside some element says, with a slash between its lines.
pub fn boxes_in(tab: BrowserTab, within: Str = "main") -> List<Text> {
  tab.texts(css("{within} .transcript"))
}

pub fn set_number(tab: BrowserTab, label: Str, number: Int) {
  tab.type(label, "{number}")
  tab.press("enter")
}
