// The size of the game's main text box.
import ../rules/layout { Frame, FrameWidth }
import ../workspace

// The slider covers the boxes of most consoles, and a wider one can be typed.
const widest_slid = 400

pub view FrameFields() {
  live frame = workspace.frame

  fn set_width(width: FrameWidth) { workspace.set_frame(Frame { ..@frame, width }) }

  <div class="frame-fields" role="group" aria-label="Text box">
    <div class="width">
      <label>
        "Box width"
        <span class="input">
          <input
            type="number"
            aria-label="Box width"
            min="32"
            max="1920"
            value={@frame.width}
            on.change={set_width(value)}
          />
          "px"
        </span>
      </label>
      <input
        type="range"
        aria-label="Slide the box width"
        min="64"
        max={max(widest_slid, @frame.width)}
        value={@frame.width}
        on.input={set_width(value)}
      />
    </div>
    <label>
      "Lines"
      <input
        type="number"
        min="1"
        max="12"
        value={@frame.lines}
        on.change={workspace.set_frame(Frame { ..@frame, lines: value })}
      />
    </label>
    <label>
      "Choice indent"
      <span class="input">
        <input
          type="number"
          aria-label="Choice indent"
          min="0"
          max="255"
          value={@frame.choice_indent}
          on.change={workspace.set_frame(Frame { ..@frame, choice_indent: value })}
        />
        "px"
      </span>
    </label>
  </div>
}
