import random
import ./grid { columns }
import ./harvest { count_owned, sheaf }
import ./sowing { FieldNumber, sow }

// Poppy has two sheaves in the north and one in the south, and Cornflower has one and three.
pub fn small_crop() -> List<Sheaf> {
  [
    sheaf(:poppy, 1, 0, :south),
    sheaf(:poppy, 4, 2, :south),
    sheaf(:cornflower, 6, 1, :west),
    sheaf(:poppy, 4, 3, :north),
    sheaf(:cornflower, 0, 5, :east),
    sheaf(:cornflower, 2, 4, :east),
    sheaf(:cornflower, 5, 5, :north),
  ]
}

pub fn steered(sown: List<Sheaf>, headings: [Heading]) -> Game {
  var game = Game(sown)
  for heading in headings { game = game.after(:steer(heading)) }
  game
}

// Every position of a game that's played at random, from the first to the last.
pub fn random_game(number: FieldNumber, seed: u32) -> List<Game> {
  var rng = random.new(seed)
  var games: List<Game> = [Game(sow(number))]
  loop {
    game = games[games.size - 1]
    move = rng.choice(sensible_moves(game, rng.chance(0.9))) else return games
    games.push(game.after(move))
  }
}

// Keeping halves at random would end most games in a few steps.
fn sensible_moves(game: Game, keeps_larger: Bool) -> List<Move> {
  if keeps_larger and game.phase is :choosing(cut) {
    return [:keep(if cut.left.size > cut.right.size { :left } else { :right })]
  }

  game.legal_moves()
}

// A game on field 1 with 22 sales. Random games never last until the price stops falling.
pub const long_game_moves: List<Move> = [
  :steer(:south_east), :steer(:west), :keep(:left), :steer(:south_east), :steer(:north),
  :keep(:right), :steer(:north_east), :steer(:north), :steer(:west), :steer(:south_east),
  :keep(:right), :steer(:south), :steer(:south_west), :keep(:left), :steer(:south_east),
  :keep(:left), :steer(:north), :steer(:south_east), :keep(:left), :steer(:north_east),
  :steer(:north), :steer(:south_east), :steer(:west), :keep(:left), :steer(:south_east),
  :keep(:left), :steer(:north), :keep(:right), :steer(:south_east), :keep(:left), :steer(:north),
  :steer(:east), :keep(:left), :steer(:north_west), :steer(:east), :keep(:left),
  :steer(:north_west), :steer(:north), :steer(:south_west), :steer(:east), :keep(:right),
  :steer(:south), :keep(:right), :steer(:north_west), :keep(:left), :steer(:south),
  :steer(:north_west), :steer(:east), :keep(:left), :steer(:north), :steer(:south_west),
  :keep(:right), :steer(:north), :steer(:west), :steer(:north), :steer(:south_east), :keep(:left),
  :steer(:north), :steer(:east), :steer(:south), :keep(:left), :steer(:north_east),
  :steer(:south), :keep(:left), :steer(:east), :keep(:left), :steer(:north_west), :keep(:left),
]

// Every position of that game.
pub fn long_game() -> List<Game> {
  var games: List<Game> = [Game(sow(1))]
  for move in long_game_moves { games.push(games[games.size - 1].after(move)) }
  games
}

test "the first step has to leave the hedge" {
  expect Game(small_crop()).legal_moves()
    == [:steer(:north_east), :steer(:east), :steer(:south_east)]
}

test "the cutter's rival chooses, the other half pays both, and the chooser steers on" {
  cut = steered(small_crop(), [Heading.east; 7])
  expect cut.turn() == :cornflower and cut.harvests.is_empty()

  north_sold = cut.after(:keep(:right))
  expect (north_sold.coins(:poppy), north_sold.coins(:cornflower)) == (80, 20)
  expect north_sold.price == 19 and north_sold.turn() == :cornflower
  expect north_sold.legal_moves() == [:steer(:south_west)]

  south_sold = cut.after(:keep(:left))
  expect (south_sold.coins(:poppy), south_sold.coins(:cornflower)) == (40, 60)
  expect south_sold.leader() == :cornflower
}

test "a wedged anchor ends the game, and the last parcel pays nobody double" {
  // The last step meets the north hedge at a slant, which leaves no room on the west side.
  cut = steered(small_crop(), [:north_east, :north_east, :north_east])
  game = cut.after(:keep(:left))
  expect game.phase == :over and game.legal_moves().is_empty()
  expect game.harvests.map(it => (it.pay(:poppy), it.pay(:cornflower))) == [(80, 80), (19, 0)]
}

test "the game ends when the half that's kept has no sheaves" {
  game = steered([sheaf(:poppy, 0, 0, :north)], [Heading.east; 7]).after(:keep(:right))
  expect game.phase == :over and game.coins(:poppy) == 40
}

test "the price falls with each sale of a long game, and stops at 1" {
  game = long_game().last() else panic("a game has a first position")
  sales = game.harvests.filter(it => not it.sheaves.is_empty())
  expect game.phase == :over and game.harvests.size > sales.size
  expect sales.map(it => Int(it.price))
    == [20, 19, 18, 17, 16, 15, 14, 13, 12, 11, 10, 9, 8, 7, 6, 5, 4, 3, 2, 1, 1, 1]
}

test "just the listed moves are allowed" (number: FieldNumber, seed: u32) {
  games = random_game(number, seed)
  game = games[seed % games.size]
  for move in every_move {
    var tried = copy game
    expect tried.play(move) == game.legal_moves().has(move)
  }
}

test "a cut is complete just when the anchor meets the hedge or its furrow" (
  number: FieldNumber,
  seed: u32,
) {
  games = random_game(number, seed)
  for i in 1..games.size {
    (before, game) = (games[i - 1], games[i])
    if before.phase != :steering { continue }
    tip = game.furrow.tip()
    is_on_hedge = tip.x == 0 or tip.x == columns or tip.y == 0 or tip.y == rows
    expect (game.phase is :choosing(_)) == (is_on_hedge or before.furrow.posts.has(tip))
  }
}

test "every game ends, with the whole field and all 32 sheaves harvested" (
  number: FieldNumber,
  seed: u32,
) {
  game = random_game(number, seed).last() else panic("a game has a first position")
  expect game.phase == :over
  expect game.harvests.sum(it => it.land.size) == 168
  for farmer in Farmer.all {
    expect game.harvests.sum(it => count_owned(it.sheaves, farmer)) == 16
  }
}
