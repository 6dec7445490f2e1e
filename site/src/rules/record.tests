test "a record is replayed as far as its first illegal move" {
  record = Record {
    field: 1,
    moves: [:steer(:east), :steer(:north), :steer(:south), :steer(:east)],
  }

  expect record.positions().map(game => game.furrow.steps()) == [0, 1, 2]
}
