// Says what's happening, and what to do next.
import ./advisor
import ./choice { Choice }
import ./help { Primer }
import ./ledger { Ledger }
import ./replay { Replay }
import ./session
import ./toolbar { Toolbar }
import ./words

pub view Panel() {
  <section class="panel" aria-label="The play" tabindex="-1">
    <div class="prompt" role="status">
      if session.is_looking_back {
        <h2>"Looking back"</h2>
        <p>"This is the field after move {session.shown_count} of {session.move_count}."</p>
      } else {
        <h2>{words.headline(session.game, session.is_persons_turn)}</h2>
        <p>{words.guidance(session.game)}</p>
      }
    </div>
    if session.is_finished {
      <Replay/>
    } else if session.game.phase is :choosing(_) {
      <Choice/>
    }
    <Remark/>
    if ledger.has_sales { <Ledger/> } else { <Primer/> }
    <Toolbar/>
  </section>
}

view Remark() {
  <div class="remark" aria-live="polite">
    if advisor.hint is some(advice) {
      <p><b>"The pilot calls down: "</b>{words.hint(session.game.turn(), advice.ratings)}</p>
    } else if advisor.latest_choice is some(choice) and not session.is_looking_back {
      <p class={choice.farmer.name}>
        <b>"{choice.farmer.label} chose the last harvest. "</b>
        {words.reasons(choice.farmer, choice.kept, choice.rejected)}
      </p>
    }
  </div>
}
