import ../rules/game { Move }
import ./advisor
import ./session

// A button that makes a move, and shows it on the field first when it has the pointer or the focus.
pub view MoveButton(move: Move, children: view(), ...button) {
  <button
    ...
    class.hinted={advisor.hint is some(advice) and advice.line[0] == move}
    disabled={not session.is_persons_turn}
    on.click={session.play(move)}
    on.pointerenter={session.consider(move)}
    on.focus={session.consider(move)}
    on.pointerleave={session.consider(none)}
    on.blur={session.consider(none)}
  >
    children()
  </button>
}
