// A message's boxes side by side, each with a caption that says how it fits.
import icons { Icon }
import ../drawing/typeset { typeset }
import ../rules/boxes { spaced }
import ../rules/fitting { TextBox }
import ../rules/pauses { Pause }
import ../rules/ruler { Values }
import ../workspace
import ./game_box { GameBox }

// A script with no blank lines is one huge message, which would take seconds to draw whole.
const boxes_at_a_time = 24

pub view BoxStrip(boxes: List<TextBox>, values: Values, shows_pauses: Bool = true) {
  var limit = boxes_at_a_time

  <div class="boxes">
    for at, box in boxes.first_items(@limit) key at {
      <figure>
        <GameBox
          rows={typeset(box, workspace.frame, workspace.ruler, values)}
          frame={workspace.frame}
        />
        <Caption box={box} shows_pause={shows_pauses and at + 1 < boxes.size}/>
      </figure>
    }
  </div>
  if boxes.size > @limit {
    <button type="button" class="small more" on.click={@limit += boxes_at_a_time}>
      "Show more of its {boxes.size} boxes"
    </button>
  }
}

view Caption(box: TextBox, shows_pause: Bool) {
  live is_measured =
    box.contents.rows().all(row => spaced(row).all(piece => workspace.ruler.knows(piece)))
  live rows = box.contents.rows().size
  live frame = workspace.frame

  <figcaption>
    if box.fits {
      <b class="success"><Icon name={icons.check}/>"Fits"</b>
    } else {
      <b class="danger">
        <Icon name={icons.x}/>if @is_measured { "Doesn't fit" } else { "Can't measure" }
      </b>
    }
    if @is_measured {
      " · {box.contents.width(@frame, workspace.ruler)} of {@frame.width} px"
    }
    if @rows > @frame.lines { " · {@rows} lines" }
    if shows_pause {
      " · "
      <span class.warning={not box.contents.pause.is_natural}>{ending(box.contents.pause)}</span>
      if not box.closed.is_empty() { " · color carried on" }
    }
  </figcaption>
}

table ending(pause: Pause) -> Str {
  :page     => "page break"
  :sentence => "sentence end"
  :clause   => "clause end"
  else      => "mid-clause"
}
