test "a record is replayed as far as its first illegal move" {
  record = Record {
    field: 1,
    moves: [:steer(:east), :steer(:north), :steer(:south), :steer(:east)],
  }

  expect record.positions().map(game => game.furrow.steps()) == [0, 1, 2]
}

fn moves_after_undo(poppy: Player, cornflower: Player) -> Size? {
  // Poppy's second step is a cut. Cornflower then chooses, and steers.
  moves: List<Move> = [
    :steer(:north_east), :steer(:north_east), :steer(:north), :keep(:right), :steer(:south_east),
  ]
  record = Record { poppy, cornflower, moves }
  record.undone(record.positions()).map(it => it.moves.size)
}

test "an undo takes back a person's last move, and the computer's since" {
  expect moves_after_undo(:person, :person) == 4
  expect moves_after_undo(:person, :farmhand) == 2
  expect moves_after_undo(:farmhand, :farmhand) is none
  expect Record {}.undone(Record {}.positions()) is none
}

test "a record only follows on from its own past" {
  start = Record { moves: [:steer(:east)] }
  later = Record { moves: [:steer(:east), :steer(:north)] }
  expect later.moves_since(start) == [Move.steer(:north)]
  expect start.moves_since(later) is none
  expect Record { ..later, field: 2 }.moves_since(start) is none
  expect later.moves_since(Record { moves: [:steer(:north_east)] }) is none
}
