// What it means to force a win. The search's claims are stated in these terms, which never run.
import ../rules/game { Move, every_move }
import ../rules/harvest { Farmer }
import ./board { Board }

// The game ends with this farmer ahead, whatever the rival does, within `steps` steps and their
// choices.
pub spec fn can_force_win(farmer: Farmer, board: Board, steps: Int) -> Bool {
  decreases (max(steps, 0), if board.stage == :choosing { 1 } else { 0 })

  if board.stage == :over {
    return if farmer == :poppy { board.lead > 0 } else { board.lead < 0 }
  }

  if board.stage == :steering and steps <= 0 { return false }
  if board.turn == farmer {
    any move in every_move {
      played(board, move) is some(next) and can_force_win(farmer, next, steps_after(move, steps))
    }
  } else {
    every move in every_move {
      if played(board, move) is some(next) { can_force_win(farmer, next, steps_after(move, steps)) }
    }
  }
}

// The move is legal, and the farmer can force a win after it. If it's a step, it's one of `steps`.
pub spec fn lets_win(farmer: Farmer, board: Board, move: Move, steps: Int) -> Bool {
  played(board, move) is some(next) and can_force_win(farmer, next, steps_after(move, steps))
}

pub spec fn is_legal(board: Board, move: Move) -> Bool { played(board, move) is not none }

pub spec fn steps_after(move: Move, steps: Int) -> Int {
  if move is :steer(_) { steps - 1 } else { steps }
}

// A recursive definition can't call Board.after directly, since that isn't proved to return.
spec fn played(board: Board, move: Move) -> Board? {
  if board.after(move) returns next { return next }
  none
}

pub proof fn more_steps_keep_a_win(farmer: Farmer, board: Board, fewer: Int, more: Int) {
  decreases (max(fewer, 0), if board.stage == :choosing { 1 } else { 0 })

  about can_force_win(farmer, board, fewer), can_force_win(farmer, board, more)
  claim if fewer <= more and can_force_win(farmer, board, fewer) {
    can_force_win(farmer, board, more)
  }

  if board.stage == :steering and fewer <= 0 { return }
  prove every move in every_move {
    if fewer <= more and lets_win(farmer, board, move, fewer) {
      lets_win(farmer, board, move, more)
    }
  } by {
    if played(board, move) is some(next) {
      more_steps_keep_a_win(farmer, next, steps_after(move, fewer), steps_after(move, more))
    }
  }
}
