// Plays the script a box at a time, as a player would meet it, to hear how the pauses fall.
import icons { Icon }
import widgets/dialog
import ../drawing/typeset { Row, first_letters, typeset }
import ../rules/ruler { Values }
import ../workspace
import ./game_box { GameBox }

const time_per_letter = 25ms

data Showing { from_line: Int, values: Values }

// Which message a box is in, and which of its boxes it is.
data Place { message: Int, box: Int }

var showing: Showing? = none

pub view PlayButton(line: Int, title: Str, values: Values) {
  <button
    class="ghost small"
    aria-label="Play from {title}"
    on.click={@showing = Showing { from_line: line, values }}
  >
    <Icon name={icons.play}/>"Play"
  </button>
}

pub view Player() {
  if @showing is some(it) {
    <Theater from_line={it.from_line} values={it.values} on.close={@showing = none}/>
  }
}

fn all_places() -> List<Place> {
  var places = List<Place>()
  for message, fitted in workspace.report.messages {
    for box in 0..fitted.boxes.size { places.push(Place { message, box }) }
  }

  places
}

fn position_of(line: Int) -> Int {
  workspace.report.messages.filter(it => it.message.first_line < line).sum(it => it.boxes.size)
}

view Theater(from_line: Int, values: Values, on.close) {
  var position = position_of(from_line)
  var typed = 0
  live places = all_places()
  live fitted = @places.get(@position).map(place => workspace.report.messages[place.message])
  live rows = rows_at(@places.get(@position), values)
  live letters = @rows.sum(row => row.letters.size)
  live is_typing = @typed < @letters
  live is_last = @position + 1 >= @places.size

  task type_out {
    run while @is_typing

    is_instant = Window.matches_media("(prefers-reduced-motion: reduce)")
    loop {
      await sleep(time_per_letter)
      @typed = if is_instant { @letters } else { @typed + 1 }
    }
  }

  // As in a game, the first press finishes the box, and the next one turns it.
  fn advance() {
    if @is_typing {
      @typed = @letters
    } else if @is_last {
      on.close()
    } else {
      turn_to(@position + 1)
    }
  }

  fn turn_to(next: Int) {
    if 0 <= next < @places.size { (@position, @typed) = (next, 0) }
  }

  <dialog.Dialog
    class="theater"
    aria-label="Playthrough"
    on.close={on.close()}
    on.keydown.left={turn_to(@position - 1)}
    on.keydown.right={advance()}
  >
    <div class="scene" role="presentation" on.click={advance()}>
      <div class="window">
        if @fitted is some(it) and not it.message.speaker().is_empty() {
          <p class="speaker">{it.message.speaker()}</p>
        }
        <GameBox
          rows={first_letters(@rows, @typed)}
          frame={@fitted?.kind.frame else workspace.frame}
          zoom={3}
        />
      </div>
    </div>
    <div class="controls row">
      <span class="muted place">
        "{@fitted?.message.title() else ""} · box {@position + 1} of {@places.size}"
      </span>
      <button class="ghost end" on.click={on.close()}>"Close"</button>
      <button aria-disabled={@position == 0} on.click={turn_to(@position - 1)}>"Back"</button>
      <button class="primary" autofocus on.click={advance()}>
        if @is_last and not @is_typing { "Finish" } else { "Next" }
      </button>
    </div>
  </dialog.Dialog>
}

// There's no such place if another tab has shortened the script meanwhile.
fn rows_at(place: Place?, values: Values) -> List<Row> {
  at = place else return []
  fitted = workspace.report.messages[at.message]
  typeset(fitted.boxes[at.box], fitted.kind.frame, workspace.ruler, values)
}
