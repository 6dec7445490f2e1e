// The game that's on the page.
import ../rules/game { Move }
import ../rules/record { Record }

var record = Record { field: 1 }
var pointed_at: Move? = none

live positions = @record.positions()
pub live game = @positions[@positions.size - 1]

// The move to show on the field before it's made.
pub live considered = @game.legal_moves().first_where(move => move == @pointed_at)

pub fn consider(move: Move?) { @pointed_at = move }

// A move that isn't allowed does nothing.
pub fn play(move: Move) {
  if not @game.legal_moves().has(move) { return }
  @pointed_at = none
  @record.moves.push(move)
}
