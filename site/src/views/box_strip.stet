// A message's boxes side by side, each with a caption that says how it fits.
import icons { Icon }
import ../drawing/typeset { typeset }
import ../rules/box_kind { BoxKind }
import ../rules/boxes { spaced }
import ../rules/fitting { TextBox }
import ../rules/pauses { Pause }
import ../rules/ruler { Values }
import ../workspace
import ./game_box { GameBox }

// A script with no blank lines is one huge message, which would take seconds to draw whole.
const boxes_at_a_time = 24

pub view BoxStrip(boxes: List<TextBox>, kind: BoxKind, values: Values, shows_pauses: Bool = true) {
  var limit = boxes_at_a_time

  <div class="boxes">
    for at, box in boxes.first_items(@limit) key at {
      <figure>
        <GameBox rows={typeset(box, kind.frame, workspace.ruler, values)} frame={kind.frame}/>
        <Caption
          box={box}
          kind={kind}
          is_past_limit={not kind.allows(at + 1)}
          shows_pause={shows_pauses and at + 1 < boxes.size}
        />
      </figure>
    }
  </div>
  if boxes.size > @limit {
    <button type="button" class="small more" on.click={@limit += boxes_at_a_time}>
      "Show more of its {boxes.size} boxes"
    </button>
  }
}

view Caption(box: TextBox, kind: BoxKind, is_past_limit: Bool, shows_pause: Bool) {
  live is_measured = kind.bad_line is none
    and box.contents.rows().all(row => spaced(row).all(piece => workspace.ruler.knows(piece)))
  live rows = box.contents.rows().size
  live frame = kind.frame

  <figcaption>
    if box.fits {
      <b class="success"><Icon name={icons.check}/>"Fits"</b>
    } else {
      <b class="danger">
        <Icon name={icons.x}/>
        if @is_measured or is_past_limit { "Doesn't fit" } else { "Can't measure" }
      </b>
    }
    if is_past_limit and kind.limit is some(limit) {
      " · " <span>"past the limit of {limit.with_noun("box", "boxes")}"</span>
    }
    if @is_measured {
      " · " <span>"{box.contents.width(@frame, workspace.ruler)} of {@frame.width} px"</span>
    }
    if @rows > @frame.lines { " · " <span>"{@rows} lines"</span> }
    if shows_pause {
      " · "
      <span class.warning={not box.contents.pause.is_natural}>{ending(box.contents.pause)}</span>
      if not box.closed.is_empty() { " · " <span>"color carried on"</span> }
    }
  </figcaption>
}

table ending(pause: Pause) -> Str {
  :page     => "page break"
  :kept     => "kept break"
  :sentence => "sentence end"
  :clause   => "clause end"
  else      => "mid-clause"
}
