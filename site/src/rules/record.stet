// A game as it's written down: which field, and the moves so far.
import ./game { Game, Move }
import ./sowing { FieldNumber, sow }

pub data Record { field: FieldNumber, moves: List<Move> = [] }

// The game before any move, and after each one. This stops at a move that isn't allowed, which only
// a record that's been tampered with has.
pub fn Record.positions(self) -> List<Game> {
  claim 1 <= result.size <= @moves.size + 1

  var game = Game(sow(@field))
  var positions: List<Game> = [game]
  for count, move in @moves {
    invariant positions.size == count + 1

    if not game.play(move) { break }
    positions.push(game)
  }

  positions
}
