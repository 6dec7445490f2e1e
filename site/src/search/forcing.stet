// What it means to force a win, and to be sure of a lead. The search's claims are stated in these
// terms, which never run.
import ../rules/game { Move, every_move }
import ../rules/harvest { Farmer }
import ./board { Board }

// The game ends with this farmer ahead, whatever the rival does, within `steps` steps and their
// choices and lifts.
pub spec fn can_force_win(farmer: Farmer, board: Board, steps: Int) -> Bool {
  decreases (max(steps, 0), board.moves_before_step())

  if board.stage == :over {
    return if farmer == :poppy { board.lead > 0 } else { board.lead < 0 }
  }

  if board.stage == :steering and steps <= 0 { return false }
  if board.turn == farmer {
    any move in every_move {
      played(board, move) is some(next) and can_force_win(farmer, next, steps_after(move, steps))
    }
  } else {
    every move in every_move {
      if played(board, move) is some(next) { can_force_win(farmer, next, steps_after(move, steps)) }
    }
  }
}

// The move is legal, and the farmer can force a win after it. If it's a step, it's one of `steps`.
pub spec fn lets_win(farmer: Farmer, board: Board, move: Move, steps: Int) -> Bool {
  played(board, move) is some(next) and can_force_win(farmer, next, steps_after(move, steps))
}

// How a farmer stands: 1, 0 or -1 for a game that's won, undecided or lost, and then their lead.
// The first counts for more than any lead.
pub type Standing = (Int, Int)

// Whatever the rival does, this farmer can stand at least as well as `goal` once the game has
// ended, or once `steps` steps and their choices and lifts are over.
pub spec fn can_secure(farmer: Farmer, board: Board, steps: Int, goal: Standing) -> Bool {
  decreases (max(steps, 0), board.moves_before_step())

  if board.stage == :over {
    return (board.lead_of(farmer).sign(), board.lead_of(farmer)) >= goal
  }

  if board.stage == :steering and steps <= 0 { return (0, board.prospect_of(farmer)) >= goal }
  if board.turn == farmer {
    any move in every_move {
      played(board, move) is some(next) and can_secure(farmer, next, steps_after(move, steps), goal)
    }
  } else {
    every move in every_move {
      if played(board, move) is some(next) {
        can_secure(farmer, next, steps_after(move, steps), goal)
      }
    }
  }
}

pub spec fn lets_secure(
  farmer: Farmer,
  board: Board,
  move: Move,
  steps: Int,
  goal: Standing,
) -> Bool {
  played(board, move) is some(next) and can_secure(farmer, next, steps_after(move, steps), goal)
}

pub spec fn ends_game(board: Board, move: Move) -> Bool {
  played(board, move) is some(next) and next.stage == :over
}

pub spec fn is_legal(board: Board, move: Move) -> Bool { played(board, move) is not none }

pub spec fn steps_after(move: Move, steps: Int) -> Int {
  if move is :steer(_) { steps - 1 } else { steps }
}

// A recursive definition can't call Board.after directly, since that isn't proved to return.
spec fn played(board: Board, move: Move) -> Board? {
  if board.after(move) returns next { return next }
  none
}

pub proof fn more_steps_keep_a_win(farmer: Farmer, board: Board, fewer: Int, more: Int) {
  decreases (max(fewer, 0), board.moves_before_step())

  about can_force_win(farmer, board, fewer), can_force_win(farmer, board, more)
  claim if fewer <= more and can_force_win(farmer, board, fewer) {
    can_force_win(farmer, board, more)
  }

  if board.stage == :steering and fewer <= 0 { return }
  prove every move in every_move {
    if fewer <= more and lets_win(farmer, board, move, fewer) {
      lets_win(farmer, board, move, more)
    }
  } by {
    if played(board, move) is some(next) {
      more_steps_keep_a_win(farmer, next, steps_after(move, fewer), steps_after(move, more))
    }
  }
}

pub proof fn less_is_secure_too(
  farmer: Farmer,
  board: Board,
  steps: Int,
  more: Standing,
  less: Standing,
) {
  decreases (max(steps, 0), board.moves_before_step())

  about can_secure(farmer, board, steps, more), can_secure(farmer, board, steps, less)
  claim if less <= more and can_secure(farmer, board, steps, more) {
    can_secure(farmer, board, steps, less)
  }

  if board.stage == :steering and steps <= 0 { return }
  prove every move in every_move {
    if less <= more and lets_secure(farmer, board, move, steps, more) {
      lets_secure(farmer, board, move, steps, less)
    }
  } by {
    if played(board, move) is some(next) {
      less_is_secure_too(farmer, next, steps_after(move, steps), more, less)
    }
  }
}
