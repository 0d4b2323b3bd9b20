import test_tabs { BrowserTab, css }
import ./page_helpers { open_with }

with test_tabs

const refusal = "That's too long to copy as a selection, so nothing was copied. Use Copy in Fitted script, or the download."

// These messages are fitted as they stand, on three lines each but the last.
fn numbered(count: Int) -> Text {
  List.filled_by(count, at => "@m{at + 1}\nLine number {at + 1}.").join("\n\n")
}

// The clipboard begins with the box's width on it.
fn open_fitted(script: Str) -> BrowserTab {
  tab = open_with(script)
  tab.press_in("Box width", "ctrl+a")
  tab.press("ctrl+c")
  tab.click("Fitted script")
  tab
}

// `copied` only knows what the page itself has written, and not what the browser copied.
fn clipboard_of(tab: BrowserTab) -> Text {
  tab.press_in("Script text", "ctrl+a")
  tab.press("ctrl+v")
  tab.value("Script text")
}

fn row(line: Int) -> Text { css(".results [data-line='{line}']") }

// Clicks before the first line, scrolls to the end, and Shift+clicks after the last line.
fn copy_lines(tab: BrowserTab, lines: Int) {
  tab.point_at(css(".results [data-line='1'] span"), 0.5, 8.0)
  tab.pointer_down()
  tab.pointer_up()
  tab.scroll_by(row(1), 0.0, 1_000_000.0)
  tab.key_down("shift")
  tab.click(row(lines))
  tab.key_up("shift")
  tab.press("ctrl+c")
}

test "a selection of 5,000 messages is refused, and Copy gives them all" {
  set_time_limit(2m)
  script = numbered(5000)
  tab = open_fitted(script)
  copy_lines(tab, 14_999)
  is_told = tab.is_visible(refusal)
  tab.click("Copy code")
  expect tab.copied() == "{script}\n"
  expect clipboard_of(tab) == "160" and is_told
}

test "a selection of 100 messages is copied whole" {
  tab = open_fitted(numbered(100))
  copy_lines(tab, 299)
  expect not tab.is_visible(refusal) and clipboard_of(tab) == numbered(100)
}

test "a no-break space is copied as it is, so that its word stays one" {
  script = "@a\nOui\u{a0}!"
  tab = open_fitted(script)
  copy_lines(tab, 2)
  expect clipboard_of(tab) == script
}

type Selecting = lines | whole_page | whole_page_of_previews

test "whatever is selected, every message is copied, or none is and the page says so" {
  set_time_limit(3m)
  (count, selecting) = (each(20, 3000, 3400), each(Selecting.all))
  tab = open_fitted(numbered(count))
  if selecting is :lines {
    copy_lines(tab, 3 * count - 1)
  } else {
    if selecting is :whole_page_of_previews { tab.click("Previews") }
    tab.press("ctrl+a")
    tab.press("ctrl+c")
  }

  if tab.is_visible(refusal) {
    expect count > 20 and clipboard_of(tab) == "160"
    return
  }

  // A copy of the whole page has the pasted script too, above the results.
  copied = clipboard_of(tab)
  results = copied.cut_text("Fitted script").1 else copied
  expect results.lines().filter(line => line.starts_with("Line number"))
    == numbered(count).lines().filter(line => line.starts_with("Line number"))
}

test "a script that only looks shortened is still copied" {
  script = "@a\n[… +5]\n\n{numbered(1000)}"
  tab = open_fitted(script)
  copy_lines(tab, 3002)
  expect clipboard_of(tab) == script
}
