// Looks ahead through steps and choices together. A cut is only worth what's left of it after the
// rival's best choice, and a choice is worth its harvest and then the best play in the other half.
import random
import ../rules/game { Move, every_move }
import ./board { Board }
import ./forcing { is_legal, lets_win }

const beyond_any_lead = 1_000_000

// What a move does for the lead of the farmer who makes it, in coins.
pub data Rating {
  move: Move,
  // This comes from the half that the move discards, so it's 0 for a step.
  harvest: Int,
  // This is expected from the land that stays in play.
  play_left: Int,
  ends_game: Bool,
  loses_game: Bool,
}

pub fn Rating.total(self) -> Int { @harvest + @play_left }

pub data Advice {
  // There's one for each legal move, and the best is first.
  ratings: List<Rating>,
  // The best move, and the play that's expected to follow.
  line: List<Move>,
}

// Looks `depth` steps ahead, and through every choice on the way. `seed` settles ties.
export fn advise(board: Board, depth: u8, seed: u32) -> Advice {
  spec mover = board.turn
  spec rival = board.turn.rival()

  // It picks a legal move whenever there is one.
  claim every move in every_move {
    if is_legal(board, move) {
      result.line.first() is some(picked) and is_legal(board, picked)
    }
  }

  // It never gives up a win that it can force.
  claim every move in every_move {
    if lets_win(mover, board, move, depth) { lets_win(mover, board, result.line[0], depth) }
  }

  // It never lets the rival force a win, or force it sooner, when another move wouldn't.
  claim every move in every_move {
    every steps in 0..=Int(depth) {
      if is_legal(board, move) and lets_win(rival, board, result.line[0], steps) {
        lets_win(rival, board, move, steps)
      }
    }
  }

  var line = List<Move>(), position = board
  ratings = rate_moves(board, depth, seed)
  var best = ratings.first().map(it => it.move), steps_left = Int(depth)
  while best is some(move) {
    line.push(move)
    position = position.after(move) else panic("only legal moves are rated")
    if move is :steer(_) { steps_left -= 1 }
    if steps_left <= 0 { break }
    best = rate_moves(position, steps_left, seed).first().map(it => it.move)
  }

  Advice { ratings, line }
}

// A farmer who's behind plays on while there's any hope, and so does one who has nothing to gain by
// stopping.
fn rate_moves(board: Board, depth: Int, seed: u32) -> List<Rating> {
  var ratings = every_move.filter_map(move => rate(board, move, depth))
  var rng = random.new(seed)
  rng.shuffle(edit ratings)
  ratings.sort_by(it => (it.loses_game, -it.total(), it.ends_game))
  ratings
}

fn rate(board: Board, move: Move, depth: Int) -> Rating? {
  next = try board.after(move)
  outlook = value_after(next, move, depth, -beyond_any_lead, beyond_any_lead)
  harvest = if move is :keep(half) { board.gain_from_keeping(half) } else { 0 }
  ends_game = next.stage == :over
  Rating {
    move,
    harvest,
    play_left: outlook - board.banked() - harvest,
    ends_game,
    loses_game: ends_game and outlook < 0,
  }
}

// The lead that the farmer to move can be sure of, by alpha-beta search. It's only exact between
// `low` and `high`, since outside them one of the farmers already has a better line elsewhere.
fn value(board: Board, depth: Int, low: Int, high: Int) -> Int {
  // The search never stops between a cut and its choice.
  if board.stage == :over or (board.stage == :steering and depth <= 0) { return board.estimate() }

  var best = low
  for move in every_move {
    next = board.after(move) else continue
    best = max(best, value_after(next, move, depth, best, high))
    if best >= high { break }
  }

  best
}

// A step passes the turn to the rival, but a choice doesn't.
fn value_after(next: Board, move: Move, depth: Int, low: Int, high: Int) -> Int {
  match move {
    :steer(_) => -value(next, depth - 1, -high, -low)
    :keep(_) => value(next, depth, low, high)
  }
}
