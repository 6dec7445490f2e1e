import ./ui/panel { Panel }
import ./ui/scores { Scores }
import ./ui/stage { Stage }

view Page() {
  <main class="game">
    <header class="masthead"><h1>"The Anchor in the Wheat"</h1></header>
    <Scores/>
    <Stage/>
    <Panel/>
  </main>
}
