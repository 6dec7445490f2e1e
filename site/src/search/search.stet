// Looks ahead through steps, choices and lifts together. A cut is only worth what's left of it
// after the rival's best choice, and a choice is worth its harvest and then the best play in the
// other half.
import random
import ../rules/game { Move, every_move }
import ../rules/harvest { Farmer }
import ./board { Board }
import ./forcing {
  Standing, can_force_win, can_secure, ends_game, is_legal, lets_secure, lets_win, steps_after,
}

// After a move, its farmer can force a win, or neither can, or the rival can. The best is first.
pub type Fate = win | open | loss

// What a move does for the farmer who makes it. The leads are in coins.
pub data Rating {
  move: Move,
  fate: Fate,
  // The least depth at which a loss can be seen, so more puts it off for longer. It's 0 for a move
  // that doesn't lose.
  loss_depth: Int,
  // This comes from the half that the move discards, so it's 0 for a step or a lift.
  harvest: Int,
  // This is expected from the land that stays in play.
  play_left: Int,
  ends_game: Bool,
}

pub fn Rating.total(self) -> Int { @harvest + @play_left }

pub data Advice {
  // There's one for each legal move, and the best is first.
  ratings: List<Rating>,
  // The best move, and the play that's expected to follow.
  line: List<Move>,
}

// A position's worth to one farmer. `winner` is 1 if that farmer can force a win, -1 if the rival
// can, and otherwise 0. It's compared first, so that no lead makes up for a lost game.
data Worth { winner: Int, lead: Int }

Worth is Ordered

const below_any = Worth { winner: -2, lead: 0 }
const above_any = Worth { winner: 2, lead: 0 }

fn Worth.to_rival(self) -> Worth { Worth { winner: -@winner, lead: -@lead } }

spec fn Worth.own(self) -> Standing { (@winner, @lead) }

spec fn Worth.rivals(self) -> Standing { (-@winner, -@lead) }

// Looks `depth` steps ahead, and through every choice and lift on the way. `seed` settles ties.
// Without `wants_replies`, the line has only the best move, which takes about half the time.
export fn advise(board: Board, depth: u8, seed: u32, wants_replies: Bool = true) -> Advice {
  spec mover = board.turn
  spec rival = board.turn.rival()

  // The computer is never left thinking for ever.
  claim terminates

  // It picks a legal move whenever there is one.
  claim every move in every_move {
    if is_legal(board, move) {
      result.line.first() is some(picked) and is_legal(board, picked)
    }
  }

  // It never gives up a win that it can force.
  claim every move in every_move {
    if lets_win(mover, board, move, depth) { lets_win(mover, board, result.line[0], depth) }
  }

  // It never lets the rival force a win, or force it sooner, when another move wouldn't.
  claim every move in every_move {
    every steps in 0..=Int(depth) {
      if is_legal(board, move) and lets_win(rival, board, result.line[0], steps) {
        lets_win(rival, board, move, steps)
      }
    }
  }

  // It calls a move a forced win or a forced loss just when it is one.
  claim every rating in result.ratings { has_true_fate(rating, board, depth) }

  // Its figures are right, and there's a rating for every legal move.
  claim every rating in result.ratings { has_true_figures(rating, board, depth) }
  claim every move in every_move {
    if is_legal(board, move) {
      any it in result.ratings { it.move == move }
    }
  }

  // It picks the first, and of the moves that are level with that, none has a better harvest and
  // play left together.
  claim every it in result.ratings {
    best = result.ratings[0]
    result.line.first() == best.move
      and if (it.fate, it.loss_depth) == (best.fate, best.loss_depth) {
        it.harvest + it.play_left <= best.harvest + best.play_left
      }
  }

  var line = List<Move>(), position = board
  ratings = rate_moves(board, depth, seed)
  var best = ratings.first().map(it => it.move), steps_left = Int(depth)
  while best is some(move) {
    decreases (max(steps_left, 0), position.moves_before_step())
    invariant (line.first() else best) == ratings.first().map(it => it.move)

    line.push(move)
    position = position.after(move) else panic("only legal moves are rated")
    if move is :steer(_) { steps_left -= 1 }
    if steps_left <= 0 or not wants_replies { break }

    // The line has to come to the lead that was rated, so here a loser gives no coins for time.
    replies = rate_moves(position, steps_left, seed)
    best = replies.min_by(it => (Int(it.fate), -it.total())).map(it => it.move)
  }

  Advice { ratings, line }
}

// A farmer plays to win, or else to put off losing, and only then for coins. One who has nothing to
// gain by stopping plays on.
fn rate_moves(board: Board, depth: Int, seed: u32) -> List<Rating> {
  claim every move in every_move {
    if is_legal(board, move) {
      any it in result { it.move == move }
    }
  }

  claim every rating in result { has_true_fate(rating, board, depth) }
  claim every rating in result { has_true_figures(rating, board, depth) }
  claim every it in result {
    (Int(result[0].fate), -result[0].loss_depth, -result[0].harvest - result[0].play_left)
      <= (Int(it.fate), -it.loss_depth, -it.harvest - it.play_left)
  }

  var ratings = every_move.filter_map(move => rate(board, move, depth))
  var rng = random.new(seed)
  rng.shuffle(edit ratings)
  ratings.sort_by(it => (Int(it.fate), -it.loss_depth, -it.total(), it.ends_game))
  ratings
}

spec fn has_true_fate(rating: Rating, board: Board, depth: Int) -> Bool {
  is_legal(board, rating.move)
    and (rating.fate == :win) == lets_win(board.turn, board, rating.move, depth)
    and (rating.fate == :loss) == lets_win(board.turn.rival(), board, rating.move, depth)
    and every steps in 0..=depth {
      lets_win(board.turn.rival(), board, rating.move, steps)
        == (rating.fate == :loss and steps >= rating.loss_depth)
    }
}

// The harvest is the discarded half's. With the play left, it comes to a lead that the mover can be
// sure of, and that the rival can hold them to.
spec fn has_true_figures(rating: Rating, board: Board, depth: Int) -> Bool {
  winner = match rating.fate {
    :win => 1
    :open => 0
    :loss => -1
  }

  lead = board.lead_of(board.turn) + rating.harvest + rating.play_left
  rating.harvest == (if rating.move is :keep(half) { board.gain_of(half) } else { 0 })
    and lets_secure(board.turn, board, rating.move, depth, (winner, lead))
    and lets_secure(board.turn.rival(), board, rating.move, depth, (-winner, -lead))
    and rating.ends_game == ends_game(board, rating.move)
    and (rating.fate == :loss or rating.loss_depth == 0)
}

fn rate(board: Board, move: Move, depth: Int) -> Rating? {
  claim if result is some(rating) {
    rating.move == move and has_true_fate(rating, board, depth)
  } else {
    not is_legal(board, move)
  }

  claim if result is some(rating) { has_true_figures(rating, board, depth) }

  next = try board.after(move)
  worth = value_after(board.turn, next, move, depth, below_any, above_any)
  fate: Fate = match worth.winner {
    1 => :win
    0 => :open
    -1 => :loss
    else => panic("a game that isn't over always has a move")
  }

  harvest = if move is :keep(half) { board.gain_from_keeping(half) } else { 0 }
  Rating {
    move,
    fate,
    loss_depth: if fate == :loss { loss_depth(board.turn, next, move, depth) } else { 0 },
    harvest,
    play_left: worth.lead - board.banked() - harvest,
    ends_game: next.stage == :over,
  }
}

// This is for a move that's known to lose at `depth`.
fn loss_depth(mover: Farmer, next: Board, move: Move, depth: Int) -> Int {
  spec rival = mover.rival()
  claim result == depth
    or (0 <= result < depth and can_force_win(rival, next, steps_after(move, result)))
  claim every steps in 0..result { not can_force_win(rival, next, steps_after(move, steps)) }

  for steps in 0..depth {
    if value_after(mover, next, move, steps, below_any, above_any).winner < 0 { return steps }
  }

  depth
}

// Whether `found` is right about who can force a win. At `low` or below it's only an upper limit,
// and at `high` or above a lower one.
spec fn names_winner(found: Worth, low: Worth, high: Worth, wins: Bool, loses: Bool) -> Bool {
  isnt_too_high = (found.winner <= 0 or wins) and (found.winner < 0 or not loses)
  isnt_too_low = (found.winner > 0 or not wins) and (found.winner >= 0 or loses)
  (found <= low or isnt_too_high) and (found >= high or isnt_too_low)
}

// The worth that the farmer to move can be sure of, by alpha-beta search. It's only exact between
// `low` and `high`, since outside them one of the farmers already has a better line elsewhere.
fn value(board: Board, depth: Int, low: Worth, high: Worth) -> Worth {
  decreases (max(depth, 0), board.moves_before_step(), 0)

  proved require low < high
  spec wins = can_force_win(board.turn, board, depth)
  spec loses = can_force_win(board.turn.rival(), board, depth)
  claim names_winner(result, low, high, wins, loses)
  claim result <= low or can_secure(board.turn, board, depth, result.own())
  claim result >= high or can_secure(board.turn.rival(), board, depth, result.rivals())

  if board.stage == :over {
    return Worth { winner: board.banked().sign(), lead: board.banked() }
  }

  // The search never stops between a cut and its choice.
  if board.stage == :steering and depth <= 0 { return Worth { winner: 0, lead: board.estimate() } }

  var best = low
  for at, move in every_move {
    spec one_wins = every_move[..at].any(it => lets_win(board.turn, board, it, depth))
    spec all_lose = every_move[..at].all(
      it => not is_legal(board, it) or lets_win(board.turn.rival(), board, it, depth)
    )

    invariant low <= best < high and names_winner(best, low, high, one_wins, all_lose)
    invariant best == low or can_secure(board.turn, board, depth, best.own())
    invariant every it in every_move[..at] {
      not is_legal(board, it) or lets_secure(board.turn.rival(), board, it, depth, best.rivals())
    }

    next = board.after(move) else continue
    best = max(best, value_after(board.turn, next, move, depth, best, high))
    if best >= high { break }
  }

  best
}

// A step or a lift passes the turn to the rival, but a choice only does if it leads to a lift.
fn value_after(
  mover: Farmer,
  next: Board,
  move: Move,
  depth: Int,
  low: Worth,
  high: Worth,
) -> Worth {
  decreases (max(steps_after(move, depth), 0), next.moves_before_step(), 1)

  proved require low < high
  spec wins = can_force_win(mover, next, steps_after(move, depth))
  spec loses = can_force_win(mover.rival(), next, steps_after(move, depth))
  claim names_winner(result, low, high, wins, loses)
  claim result <= low or can_secure(mover, next, steps_after(move, depth), result.own())
  claim result >= high or can_secure(mover.rival(), next, steps_after(move, depth), result.rivals())

  steps = if move is :steer(_) { depth - 1 } else { depth }
  if next.turn == mover { return value(next, steps, low, high) }
  value(next, steps, high.to_rival(), low.to_rival()).to_rival()
}
