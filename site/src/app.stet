import viewport
import extra/panes { Pane, Panes }
import widgets/toasts
import ./views/fitted_script { DownloadButton }
import ./views/game_box { Glass }
import ./views/inputs { Inputs }
import ./views/logo { Logo }
import ./views/results { Results }
import ./views/rewriter { Rewriter }

const sides = [
  Pane { label: "What to fit", size: 480, least: 360 },
  Pane { label: "The result", least: 420 },
]

// Below this width, the two sides go one above the other.
const side_by_side_from = 900

view Page() {
  <div class="app">
    <header class="top-bar">
      <Logo/>
      <p class="muted">"Pours translated dialogue into a game's small text boxes."</p>
      <div class="row end"><DownloadButton/></div>
    </header>
    <main>
      if viewport.width >= side_by_side_from {
        <Panes panes={sides}>
          view pane(index) {
            if index == 0 { <Inputs/> } else { <Results/> }
          }
        </Panes>
      } else {
        <Inputs/>
        <Results/>
      }
    </main>
    <Rewriter/>
    <Glass/>
    <toasts.ToastList/>
  </div>
}
