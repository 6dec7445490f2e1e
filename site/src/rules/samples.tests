// The games that several tests share. A list of moves is named for the position that it reaches,
// and is for field 1.
import random
import ./game { Game, Kind, Move }
import ./harvest { Sheaf, sheaf }
import ./record { Player, Record }
import ./sowing { FieldNumber, sow }

// Poppy cuts off the north-west corner. That's half 1, with two of her sheaves and one of his, and
// Cornflower keeps the rest.
pub const before_corner_cut: List<Move> = [:steer(:north_east), :steer(:north_east)]
pub const corner_cut = before_corner_cut + [Move.steer(:north)]
pub const corner_sold = corner_cut + [Move.keep(:right)]

// He then cuts off a strip by the north hedge, with one sheaf of each farmer's. Poppy keeps the
// strip, where the anchor is stuck.
pub const strip_cut = corner_sold + [Move.steer(:south_east), :steer(:east), :steer(:north_east)]
pub const stuck_in_strip = strip_cut + [Move.keep(:left)]

// Poppy cuts that corner at a slant instead. Cornflower keeps it, and the anchor is stuck.
pub const slant_cut = before_corner_cut + [Move.steer(:north_east)]
pub const stuck_in_corner = slant_cut + [Move.keep(:left)]

// Poppy cuts off a sliver by the west hedge. Cornflower keeps the rest, where the anchor is stuck,
// and in Full harvest Poppy has four posts to lift it to.
pub const before_west_cut: List<Move> = [:steer(:north_east), :steer(:north)]
pub const west_cut = before_west_cut + [Move.steer(:south_west)]
pub const stuck_in_west = west_cut + [Move.keep(:right)]
pub const lifted_east = stuck_in_west + [Move.lift(:east)]

// Poppy lifts it north instead, and Cornflower cuts off bare land. Keeping that ends the game.
pub const bare_cut = stuck_in_west + [Move.lift(:north), :steer(:east)]
pub const bare_ending = bare_cut + [Move.keep(:right)]

// The anchor is stuck on the north hedge, where Poppy may lift east or south-east.
pub const north_cut: List<Move> = [:steer(:north_east), :steer(:north_east), :steer(:north_west)]
pub const stuck_in_north = north_cut + [Move.keep(:right)]

// A whole Full harvest game. Cornflower cuts off a triangle, and Poppy keeps it. Cornflower lifts
// the anchor, Poppy cuts the triangle in two, and Cornflower's choice ends the game.
pub const triangle_cut: List<Move> = [:steer(:north_east), :steer(:north_west)]
pub const stuck_in_triangle = triangle_cut + [Move.keep(:left)]
pub const lifted_in_triangle = stuck_in_triangle + [Move.lift(:south)]
pub const triangle_halved = lifted_in_triangle + [Move.steer(:east)]
pub const short_game = triangle_halved + [Move.keep(:right)]

// A whole game with 22 sales and no lift. Random games never last until the price stops falling.
pub const long_game: List<Move> = [
  :steer(:south_east), :steer(:west), :keep(:left), :steer(:south_east), :steer(:north),
  :keep(:right), :steer(:north_east), :steer(:north), :steer(:west), :steer(:south_east),
  :keep(:right), :steer(:south), :steer(:south_west), :keep(:left), :steer(:south_east),
  :keep(:left), :steer(:north), :steer(:south_east), :keep(:left), :steer(:north_east),
  :steer(:north), :steer(:south_east), :steer(:west), :keep(:left), :steer(:south_east),
  :keep(:left), :steer(:north), :keep(:right), :steer(:south_east), :keep(:left), :steer(:north),
  :steer(:east), :keep(:left), :steer(:north_west), :steer(:east), :keep(:left),
  :steer(:north_west), :steer(:north), :steer(:south_west), :steer(:east), :keep(:right),
  :steer(:south), :keep(:right), :steer(:north_west), :keep(:left), :steer(:south),
  :steer(:north_west), :steer(:east), :keep(:left), :steer(:north), :steer(:south_west),
  :keep(:right), :steer(:north), :steer(:west), :steer(:north), :steer(:south_east), :keep(:left),
  :steer(:north), :steer(:east), :steer(:south), :keep(:left), :steer(:north_east),
  :steer(:south), :keep(:left), :steer(:east), :keep(:left), :steer(:north_west), :keep(:left),
]

pub fn long_game_positions() -> List<Game> {
  var games: List<Game> = [Game(sow(1), :sudden_stop)]
  for move in long_game { games.push(last_of(games).after(move)) }
  games
}

pub fn after_moves(start: Game, moves: [Move]) -> Game {
  var game = start
  for move in moves { game = game.after(move) }
  game
}

pub fn on_field_1(moves: [Move], kind: Kind = :full_harvest) -> Game {
  after_moves(Game(sow(1), kind), moves)
}

// Poppy has two sheaves in the north and one in the south, and Cornflower has one and three.
pub fn small_crop() -> List<Sheaf> {
  [
    sheaf(:poppy, 1, 0, :south),
    sheaf(:poppy, 4, 2, :south),
    sheaf(:cornflower, 6, 1, :west),
    sheaf(:poppy, 4, 3, :north),
    sheaf(:cornflower, 0, 5, :east),
    sheaf(:cornflower, 2, 4, :east),
    sheaf(:cornflower, 5, 5, :north),
  ]
}

// A Sudden stop game on that crop.
pub fn on_small_crop(moves: [Move]) -> Game { after_moves(Game(small_crop(), :sudden_stop), moves) }

// A Sudden stop game in which Poppy has just cut the north from the south.
pub fn cut_across(sown: List<Sheaf>) -> Game {
  after_moves(Game(sown, :sudden_stop), [Move.steer(:east); 7])
}

// A test that calls this runs once for each kind of game.
pub fn each_kind() -> Kind { each(Kind.sudden_stop, Kind.full_harvest) }

// Every position of a game that's played at random, from the first to the last.
pub fn random_game(number: FieldNumber, seed: u32, kind: Kind) -> List<Game> {
  var rng = random.new(seed)
  var games: List<Game> = [Game(sow(number), kind)]
  loop {
    game = last_of(games)
    move = rng.choice(sensible_moves(game, rng.chance(0.9))) else return games
    games.push(game.after(move))
  }
}

// Keeping halves at random would end most games in a few steps.
fn sensible_moves(game: Game, keeps_larger: Bool) -> List<Move> {
  if keeps_larger and game.phase is :choosing(cut) {
    return [:keep(if cut.left.size > cut.right.size { :left } else { :right })]
  }

  game.legal_moves()
}

// Unless they're told otherwise, these two are between two people, on field 1.
pub fn full_harvest(
  moves: [Move],
  field: FieldNumber = 1,
  poppy: Player = :person,
  cornflower: Player = :person,
) -> Record {
  Record { field, kind: :full_harvest, poppy, cornflower, moves }
}

pub fn sudden_stop(
  moves: [Move],
  field: FieldNumber = 1,
  poppy: Player = :person,
  cornflower: Player = :person,
) -> Record {
  Record { field, kind: :sudden_stop, poppy, cornflower, moves }
}

pub fn last_of(positions: [Game]) -> read Game { positions[positions.size - 1] }

pub fn latest(record: Record) -> Game { last_of(record.positions()) }

// Poppy's coins, and then Cornflower's.
pub fn takings(game: Game) -> (Int, Int) { (game.coins(:poppy), game.coins(:cornflower)) }
