// The two halves of a cut, with what keeping each would bring.
import ../rules/game { Move }
import ../rules/harvest { Farmer, count_owned }
import ../rules/outcome { Outcome, outcomes }
import ./move_button { MoveButton }
import ./session
import ./words

pub view Choice() {
  <div class="choice">
    for outcome in outcomes(session.game) { <Option outcome={outcome}/> }
  </div>
}

view Option(outcome: Outcome) {
  number = outcome.half.number()

  <MoveButton
    move={:keep(outcome.half)}
    class="option plain half-{number}"
    class.picked={session.considered == Move.keep(outcome.half)}
    aria-label="Keep half {number}"
    aria-describedby="outcome-{number}"
  >
    <span class="title">"Keep half " <b>"{number}"</b></span>
    <span class="outcome" id="outcome-{number}">
      <small>"Coins now, from half {outcome.half.other().number()}"</small>
      <span class="pair">
        for farmer in Farmer.all {
          <Figure farmer={farmer} text="+{outcome.harvest.pay(farmer)}"/>
        }
      </span>
      <small>"Sheaves left in half {number}"</small>
      <span class="pair">
        for farmer in Farmer.all {
          <Figure farmer={farmer} text="{count_owned(outcome.kept_sheaves, farmer)}"/>
        }
      </span>
      <span class="play-left" class.final={outcome.game.phase is :over}>
        {words.play_left(outcome)}
      </span>
    </span>
  </MoveButton>
}

view Figure(farmer: Farmer, text: Str) {
  <span class="figure {farmer.name}">
    <i class="token" role="img" aria-label={farmer.label}></i>{text}
  </span>
}
