// The table of widths as it was understood, with each letter drawn in the room that it's given.
import ../drawing/glyphs { glyph_of }
import ../rules/coverage { missing_letters }
import ../rules/font { name_of }
import ../workspace

// A table that still has its kanji in it has thousands of letters.
const most_shown = 400

pub view LetterChart() {
  live missing = missing_letters(workspace.report, workspace.ruler)
  live letters = workspace.ruler.font.widths.keys().sorted()

  if not @missing.is_empty() {
    <p class="alert warning missing">
      "The script needs a width for: "<b>{@missing.first_items(most_shown).join(" ")}</b>
    </p>
  }
  <ul class="chart" aria-label="Letters and their widths">
    for letter in @letters.first_items(most_shown) key "{letter}" {
      <Specimen letter={letter} width={workspace.ruler.font.width_of(letter)}/>
    }
  </ul>
  if @letters.size > most_shown {
    <p class="muted">"And {(@letters.size - most_shown).with_commas()} more."</p>
  }
}

view Specimen(letter: Char, width: Int) {
  <li>
    <svg viewBox="0 0 {max(width, 1)} 13" width={2 * max(width, 1)} height="26" aria-hidden="true">
      <path d={glyph_of(letter).path(0, 3, width)}/>
    </svg>
    <span class="sr-only">{name_of(letter)}</span>" "<small>"{width}"</small>
  </li>
}
