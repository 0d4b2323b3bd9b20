// Every message, as a row of the boxes that a player would see.
import ../drawing/typeset { typeset }
import ../rules/fitting { TextBox }
import ../rules/report { Fitted }
import ../workspace
import ./game_box { GameBox }

pub view Previews() {
  for fitted in workspace.report.messages key fitted.message.first_line row_height 220 {
    <MessageCard fitted={fitted}/>
  }
}

view MessageCard(fitted: Fitted) {
  <article class="message" aria-label={fitted.message.title()}>
    <header>
      <h2>{fitted.message.title()}</h2>
      <span class="muted">{fitted.message.speaker()}</span>
    </header>
    <Boxes boxes={fitted.boxes}/>
  </article>
}

pub view Boxes(boxes: List<TextBox>) {
  <div class="boxes">
    for at, box in boxes key at {
      <figure>
        <GameBox
          rows={typeset(box, workspace.frame, workspace.ruler, workspace.ruler.widest)}
          frame={workspace.frame}
        />
        <figcaption>
          if box.fits { "Fits" } else { "Doesn't fit" }
        </figcaption>
      </figure>
    }
  </div>
}
