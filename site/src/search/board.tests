import ../rules/game { every_move, random_game, small_crop, steered }
import ../rules/sowing { FieldNumber }

test "the board allows the same moves as the rules, with the same results" (
  number: FieldNumber,
  seed: u32,
) {
  for game in random_game(number, seed) {
    board = board_of(game)
    for move in every_move {
      var next = copy game
      expected = if next.play(move) { board_of(next) } else { none }
      expect board.after(move) == expected
    }
  }
}

test "the estimate is from the side of the farmer to move" {
  expect board_of(Game(small_crop())).estimate() == -20

  // Poppy has 80 coins and a sheaf left, and Cornflower has 20 and three, at 19 each.
  north_sold = steered(small_crop(), [Heading.east; 7]).after(:keep(:right))
  expect board_of(north_sold).estimate() == -22
}
