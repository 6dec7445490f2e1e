// The game that's on the page.
import ../rules/game { Move }
import ../rules/record { Record }

var record = Record { field: 1 }

live positions = @record.positions()
pub live game = @positions[@positions.size - 1]

// A move that isn't allowed does nothing.
pub fn play(move: Move) {
  if @game.legal_moves().has(move) { @record.moves.push(move) }
}
