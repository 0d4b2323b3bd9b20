import ./views/game_box { Glass }
import ./views/previews { Previews }

view Page() {
  <main class="flow dark">
    <h1>"Dialogue Box Fitter"</h1>
    <Previews/>
    <Glass/>
  </main>
}
