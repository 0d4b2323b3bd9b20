// A text box as the game would draw it. Whatever doesn't fit spills out onto a red band.
import ../drawing/glyphs { glyph_of }
import ../drawing/typeset { Row, layers, line_height, underlines }
import ../rules/layout { Frame }

const margin = 8

// Text that spills further than this is cut off, so that the box itself stays large enough to read.
const longest_spill = 120

pub view GameBox(rows: List<Row>, frame: Frame, zoom: Int = 2) {
  live end = max(rows.map(row => row.end).max() else 0, frame.width)
  live width = min(@end, frame.width + longest_spill) + 2 * margin
  live height = max(rows.size, frame.lines) * line_height + 2 * margin - 2
  live inks = layers(rows)

  <svg class="game-box" viewBox="0 0 {@width} {@height}" width={@width * zoom} aria-hidden="true">
    <Border width={frame.width + 2 * margin} height={frame.lines * line_height + 2 * margin - 2}/>
    <g transform="translate({margin} {margin - 1})">
      for at, row in rows key at {
        from = if at < frame.lines { frame.width } else { 0 }
        if row.end > from {
          <rect
            class="spill"
            x={from}
            y={at * line_height}
            width={row.end - from + 2}
            height={line_height}
          />
        }
      }
      <path class="shadow" transform="translate(1 1)" d={@inks.map(layer => layer.path).join("")}/>
      for at, layer in @inks key at {
        <path
          class="ink"
          fill="rgb({layer.ink.red} {layer.ink.green} {layer.ink.blue})"
          d={layer.path}
        />
      }
      <path class="substituted" d={underlines(rows, :placeholder)}/>
      <path class="unknown" d={underlines(rows, :unknown)}/>
      if rows.find_where(row => row.is_choice and not row.letters.is_empty())
          is some(first_choice) {
        <path
          class="cursor"
          d={glyph_of('▶').path(frame.choice_indent - 7, first_choice * line_height + 3, 5)}
        />
      }
    </g>
  </svg>
  <p class="transcript sr-only">{rows.map(row => row.text()).join(" / ")}</p>
}

view Border(width: Int, height: Int) {
  <path class="outline" d={notched(0, width, height)}/>
  <path class="rim" d={notched(1, width, height)}/>
  <path class="glass" d={notched(3, width, height)}/>
}

// A rectangle with a pixel cut from each corner.
fn notched(inset: Int, width: Int, height: Int) -> Text {
  (across, down) = (width - 2 * inset - 2, height - 2 * inset - 2)
  "M{inset + 1} {inset}h{across}v1h1v{down}h-1v1h-{across}v-1h-1v-{down}h1z"
}

// The gradient that every box is filled with. The page draws this once.
pub view Glass() {
  <svg class="definitions" aria-hidden="true">
    <linearGradient id="glass" x2="0" y2="1">
      <stop offset="0" stop-color="#3348b8"/>
      <stop offset="1" stop-color="#141a5c"/>
    </linearGradient>
  </svg>
}
