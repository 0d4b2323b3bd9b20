import viewport
import extra/panes { Pane, Panes }
import ./views/game_box { Glass }
import ./views/inputs { Inputs }
import ./views/logo { Logo }
import ./views/previews { Previews }

const sides = [
  Pane { label: "What to fit", size: 480, least: 360 },
  Pane { label: "The result", least: 420 },
]

// Below this width, the two sides go one above the other.
const side_by_side_from = 900

view Page() {
  <div class="app">
    <header class="top-bar">
      <Logo/>
      <p class="muted">"Pours translated dialogue into a game's small text boxes."</p>
    </header>
    <main>
      if viewport.width >= side_by_side_from {
        <Panes panes={sides}>
          view pane(index) {
            if index == 0 { <Inputs/> } else { <Previews/> }
          }
        </Panes>
      } else {
        <Inputs/>
        <Previews/>
      }
    </main>
    <Glass/>
  </div>
}
