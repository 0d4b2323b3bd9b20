import viewport
import extra/panes { Pane, Panes }
import widgets/dialog
import widgets/toasts
import ./copying { check_copy }
import ./views/game_box { Glass }
import ./views/inputs { Inputs }
import ./views/player { Player }
import ./views/results { Results }
import ./views/rewriter { Rewriter }
import ./views/top_bar { TopBar }

const sides = [
  Pane { label: "What to fit", size: 480, least: 360 },
  Pane { label: "The result", least: 420 },
]

// Below this width, the two sides go one above the other.
const side_by_side_from = 900

view Page() {
  <div class="app" on.copy={check_copy(event)}>
    <TopBar/>
    <main>
      if viewport.width >= side_by_side_from {
        <Panes panes={sides}>
          view pane(index) {
            if index == 0 { <Inputs/> } else { <Results/> }
          }
        </Panes>
      } else {
        <Inputs/>
        <Results/>
      }
    </main>
    <Rewriter/>
    <Player/>
    <Glass/>
    <dialog.ConfirmDialog/>
    <toasts.ToastList/>
  </div>
}
