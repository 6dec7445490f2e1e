import ../rules/game { every_move }
import ../rules/samples {
  cut_across, each_kind, long_game_positions, on_small_crop, random_game, small_crop,
}
import ../rules/sowing { FieldNumber }

fn expect_same_play(games: [Game]) {
  for game in games {
    board = board_of(game)
    for move in every_move {
      var next = copy game
      expected = if next.play(move) { board_of(next) } else { none }
      expect board.after(move) == expected
    }
  }
}

test "the board allows the same moves as the rules, with the same results" (
  number: FieldNumber,
  seed: u32,
) {
  expect_same_play(random_game(number, seed, each_kind()))
}

test "the board follows the rules once the price has stopped falling" {
  expect_same_play(long_game_positions())
}

test "the estimate is from the side of the farmer to move" {
  expect board_of(on_small_crop([])).estimate() == -20

  // Poppy has 80 coins and a sheaf left, and Cornflower has 20 and three, at 19 each.
  north_sold = cut_across(small_crop()).after(:keep(:right))
  expect board_of(north_sold).estimate() == -22
}
