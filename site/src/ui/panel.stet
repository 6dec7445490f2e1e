// Says what's happening, and what to do next.
import ./choice { Choice }
import ./session
import ./toolbar { Toolbar }
import ./words

pub view Panel() {
  <section class="panel" aria-label="The play" tabindex="-1">
    <div class="prompt" role="status">
      <h2>{words.headline(session.game, session.is_persons_turn)}</h2>
      <p>{words.guidance(session.game)}</p>
    </div>
    if session.game.phase is :choosing(_) { <Choice/> }
    <Toolbar/>
  </section>
}
