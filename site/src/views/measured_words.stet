// The pipeline's view of a message: each word with its width, and the pauses between them.
import ../rules/layout { measure }
import ../rules/report { Fitted }
import ../workspace

// This is plenty for any one speech.
const most_shown = 300

pub view MeasuredWords(fitted: Fitted) {
  live words = fitted.boxes.flat_map(box => box.contents.lines.flatten())

  <ol class="words" aria-label="Measured words">
    for at, it in measure(@words, workspace.ruler).first_items(most_shown) key at {
      <li class="before-{it.pause.name}" class.too-wide={it.width > fitted.kind.frame.width}>
        <span>{it.word.written()}</span>" "<small>"{it.width}"</small>
      </li>
    }
  </ol>
}

pub view PauseLegend() {
  <p class="legend muted">
    "Widths are in pixels. A box can end at a "
    <span class="before-sentence">"sentence"</span>
    " or a "
    <span class="before-clause">"clause"</span>
  </p>
}
