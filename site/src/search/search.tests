import ../rules/game { Game, Kind }
import ../rules/harvest { Farmer, Sheaf, count_owned, sheaf }
import ../rules/samples {
  after_moves, cut_across, each_kind, on_field_1, random_game, stuck_in_north, stuck_in_west,
}
import ../rules/sowing { FieldNumber, sow }
import ./board { board_of }

fn lead_of(farmer: Farmer, game: Game) -> Int { game.coins(farmer) - game.coins(farmer.rival()) }

// Plain minimax on the real rules, which shares nothing with the search. It gives 1, 0 or -1 for a
// game that's won, undecided or lost, and then the lead.
fn minimax(game: Game, farmer: Farmer, depth: Int) -> (Int, Int) {
  if game.phase == :over { return (lead_of(farmer, game).sign(), lead_of(farmer, game)) }
  if game.phase == :steering and depth == 0 {
    surplus = count_owned(game.standing(), farmer) - count_owned(game.standing(), farmer.rival())
    return (0, lead_of(farmer, game) + game.price * surplus)
  }

  values = game.legal_moves().map(move => minimax_after(game, move, farmer, depth))
  (if game.turn() == farmer { values.max() } else { values.min() }) else panic("there's no move")
}

fn minimax_after(game: Game, move: Move, farmer: Farmer, depth: Int) -> (Int, Int) {
  minimax(game.after(move), farmer, if move is :steer(_) { depth - 1 } else { depth })
}

fn expect_rated_as_by_minimax(game: Game, depth: Int, seed: u32) {
  farmer = game.turn()
  ratings = advise(board_of(game), u8(depth), seed).ratings
  expect ratings.size == game.legal_moves().size
  for rating in ratings {
    (winner, lead) = minimax_after(game, rating.move, farmer, depth)
    expect rating.fate == [Fate.loss, :open, :win][winner + 1]
    expect lead_of(farmer, game) + rating.total() == lead
    sale = game.after(rating.move).harvests.get(game.harvests.size)
    expect rating.harvest == (sale.map(it => it.pay(farmer) - it.pay(farmer.rival())) else 0)
  }
}

test "every legal move is rated as plain minimax would rate it" (number: FieldNumber, seed: u32) {
  set_time_limit(120s)
  games = random_game(number, seed, each_kind())
  expect_rated_as_by_minimax(games[seed % games.size], 1 + number % 3, seed)
}

test "so is a lift, and the choice and the cut that lead to it" (number: FieldNumber, seed: u32) {
  set_time_limit(120s)
  games = random_game(number, seed, :full_harvest)
  stuck = games.find_last_where(it => it.phase == :lifting) else return
  for game in games[stuck - 2..stuck + 1] { expect_rated_as_by_minimax(game, 1 + number % 2, seed) }
}

test "the cutter picks the post that's best for the cutter, at every strength" {
  stuck = board_of(on_field_1(stuck_in_north))
  expect advise(stuck, 8, 0).ratings.map(it => (it.move, it.total()))
    == [(:lift(:east), 18), (:lift(:south_east), -35)]
  for depth in [2, 5, 11] { expect advise(stuck, u8(depth), 0).line[0] == :lift(:east) }
}

test "a lift uses none of the steps that are looked ahead" {
  line = advise(board_of(on_field_1(stuck_in_west)), 3, 0).line
  expect line[0] is :lift(_) and line.count(move => move is :steer(_)) == 3
}

// The anchor is shut into a small parcel, so that every line can be tried on the real rules.
test "so is every move at the Neighbor's depth, the hint's and the Old hand's" {
  set_time_limit(120s)
  endings: List<(FieldNumber, Int, List<Move>)> = [
    (
      99,
      5,
      [
        :steer(:south_east), :steer(:south_east), :steer(:south_west), :keep(:right),
        :steer(:north),
      ],
    ),
    (
      1187,
      8,
      [
        :steer(:north_east), :steer(:north_east), :steer(:east), :steer(:north), :keep(:left),
        :steer(:south_west),
      ],
    ),
    (
      123,
      11,
      [
        :steer(:east), :steer(:south_east), :steer(:south_east), :steer(:east), :steer(:south),
        :keep(:right), :steer(:north_west), :keep(:left), :steer(:south), :keep(:right),
        :steer(:north_west), :steer(:north_west), :steer(:south),
      ],
    ),
  ]
  for (field, depth, moves) in endings {
    game = after_moves(Game(sow(field), :sudden_stop), moves)
    expect_rated_as_by_minimax(game, depth, 0)

    // The last of those steps makes a difference.
    expect advise(board_of(game), u8(depth - 1), 0).ratings
      != advise(board_of(game), u8(depth), 0).ratings
  }
}

// The plain meaning of a forced win, on the real rules.
fn forces_win(farmer: Farmer, game: Game, steps: Int) -> Bool {
  if game.phase == :over { return game.leader() == farmer }
  if game.phase == :steering and steps == 0 { return false }

  moves = game.legal_moves()
  if game.turn() == farmer {
    moves.any(move => forces_win_after(farmer, game, move, steps))
  } else {
    moves.all(move => forces_win_after(farmer, game, move, steps))
  }
}

fn forces_win_after(farmer: Farmer, game: Game, move: Move, steps: Int) -> Bool {
  steps_left = if move is :steer(_) { steps - 1 } else { steps }
  steps_left >= 0 and forces_win(farmer, game.after(move), steps_left)
}

// A move's place in the order of preference, where the least comes first.
fn place_of(game: Game, move: Move, depth: Int) -> (Int, Int, Int) {
  (_, lead) = minimax_after(game, move, game.turn(), depth)
  if forces_win_after(game.turn(), game, move, depth) { return (1, 0, -lead) }
  for steps in 0..=depth {
    if forces_win_after(game.turn().rival(), game, move, steps) { return (3, -steps, -lead) }
  }

  (2, 0, -lead)
}

test "a forced win comes first, a forced loss last and as late as can be, and then the lead" (
  number: FieldNumber,
  seed: u32,
) {
  set_time_limit(120s)

  // Most forced wins come near the end of a game.
  games = random_game(number, seed, each_kind()).filter(it => it.phase != :over)
  depth = 1 + number % 4
  for game in [games[seed % games.size]] + games[max(games.size - 4, 0)..] {
    picked = advise(board_of(game), u8(depth), seed).line[0]
    best = game.legal_moves().map(move => place_of(game, move, depth)).min()
    expect place_of(game, picked, depth) == best
  }
}

test "the expected line can really be played" (number: FieldNumber, seed: u32) {
  games = random_game(number, seed, each_kind())
  var game = copy games[seed % games.size]
  for move in advise(board_of(game), 4, seed).line { expect game.play(move) }
}

test "leaving out the replies changes neither the move nor the ratings" (
  number: FieldNumber,
  seed: u32,
) {
  games = random_game(number, seed, each_kind()).filter(it => it.phase != :over)
  board = board_of(games[seed % games.size])
  full = advise(board, 4, seed)
  expect advise(board, 4, seed, wants_replies: false) == Advice { ..full, line: full.line[..1] }
}

test "the line that follows a move comes to the lead and the fate that the move was given" (
  number: FieldNumber,
  seed: u32,
) {
  set_time_limit(120s)
  for start in random_game(number, seed, each_kind()).filter(it => it.phase != :over) {
    advice = advise(board_of(start), 4, seed)
    (winner, lead) = minimax(after_moves(start, advice.line), start.turn(), 0)
    expect advice.ratings[0].fate == [Fate.loss, :open, :win][winner + 1]
    expect lead == lead_of(start.turn(), start) + advice.ratings[0].total()
  }
}

// Cornflower has to choose between the north and the south, after Poppy has cut straight across.
fn choice_between(crop: List<Sheaf>) -> List<Rating> {
  advise(board_of(cut_across(crop)), 4, 0).ratings
}

test "when the play left is the same, the better harvest decides" {
  ratings = choice_between([sheaf(:poppy, 0, 0, :north), sheaf(:cornflower, 0, 5, :south)])
  expect ratings.map(it => (it.move, it.harvest, it.play_left))
    == [(:keep(:left), 20, -19), (:keep(:right), -40, 19)]
}

test "a worse harvest is taken for better play in the other half" {
  // This is the first such choice in some random games where neither half decides the game, so the
  // ratings are checked by minimax.
  for seed in 0..100 {
    for game in random_game(1, u32(seed), :sudden_stop).filter(it => it.phase is :choosing(_)) {
      [best, other] = advise(board_of(game), 2, 0).ratings else panic("there are two halves")
      if best.harvest >= other.harvest
          or best.fate != :open
          or other.fate != :open
          or best.total() == other.total() {
        continue
      }

      farmer = game.turn()
      expect minimax_after(game, best.move, farmer, 2) > minimax_after(game, other.move, farmer, 2)
      return
    }
  }

  panic("the better harvest was always taken")
}

test "a farmer doesn't end the game in defeat while the other half plays on" (
  number: FieldNumber,
  seed: u32,
) {
  for game in random_game(number, seed, each_kind()).filter(it => it.phase is :choosing(_)) {
    losing = game.legal_moves().filter(
      move => game.after(move).phase == :over and game.after(move).leader() == game.turn().rival()
    )
    if losing.size == 1 { expect advise(board_of(game), 2, seed).line[0] != losing[0] }
  }
}

fn winner(number: FieldNumber, poppy_depth: u8, cornflower_depth: u8, kind: Kind) -> Farmer? {
  var game = Game(sow(number), kind)
  while game.phase != :over {
    depth = if game.turn() == :poppy { poppy_depth } else { cornflower_depth }

    // With the same seeds on every field, the games would all have the same opening.
    seed = u32(100 * number + game.furrow.steps())
    game = game.after(advise(board_of(game), depth, seed).line[0])
  }

  game.leader()
}

test "looking further ahead wins most games, from either side" {
  set_time_limit(120s)
  kind = each_kind()
  fields = List.filled_by(100, i => i + 1)
  expect fields.count(number => winner(number, 5, 2, kind) == :poppy) >= 80
  expect fields.count(number => winner(number, 2, 5, kind) == :cornflower) >= 80
}
