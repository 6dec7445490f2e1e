import site
import widgets/tooltips
import ./ui/commands
import ./ui/kind_switch { KindSwitch, Refusal }
import ./ui/panel { Panel }
import ./ui/scores { Scores }
import ./ui/session
import ./ui/stage { Stage }
import ./ui/words

const config = site.Config { base: "./", wasm: ["site/src/search/search"] }

view Page() {
  <main class="game" on.keydown={commands.press(event)}>
    <header class="masthead">
      <h1>"The Anchor in the Wheat"</h1>
      <p>"Field {session.record.field} · "<KindSwitch/>" · {words.players(session.record)}"</p>
      <Refusal/>
    </header>
    <Scores/>
    <Stage/>
    <Panel/>
    <tooltips.Tooltips/>
  </main>
}
