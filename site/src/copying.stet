// A selection of the page is copied whole, or not at all.
import browser
import widgets/toasts

// A long list draws only so many rows for a copy. These elements stand for the rest, and are empty
// unless some had to be left out.
const gaps_in_lists = "[data-stet-rows], [data-stet-rows] ~ div"

pub fn check_copy(event: TextEvent) {
  if event.in_text_field { return }
  selected = document.get_selection()?.to_string() else return
  gaps = Window.find(gaps_in_lists, "")
  if gaps.any(((note, _)) => not note.is_empty() and selected.contains(note)) {
    event.prevent_default()
    toasts.show(
      "That's too long to copy as a selection, so nothing was copied. Use Copy in Fitted script, or the download.",
      kind: :error,
    )
  } else if selected.contains("\u{a0}") {
    // Chromium would copy a no-break space as a plain one, and so split its word.
    clipboard = browser.event_of(event.handle)?.as<ClipboardEvent>()?.clipboard_data else return
    clipboard.set_data("text/plain", selected)
    event.prevent_default()
  }
}
