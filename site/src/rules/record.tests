import ./game { stuck_moves }
import ./grid { Heading }

test "a record is replayed as far as its first illegal move" {
  record = Record {
    field: 1,
    moves: [:steer(:east), :steer(:north), :steer(:south), :steer(:east)],
  }

  expect record.positions().map(game => game.furrow.steps()) == [0, 1, 2]
}

fn moves_played(kind: Kind, moves: List<Move>) -> Int {
  Record { kind, moves }.positions().size - 1
}

test "a lift that's missing, misplaced or in the wrong kind of game stops the playback" {
  (lift, step) = (Move.lift(:east), Move.steer(:east))
  expect moves_played(:full_harvest, stuck_moves + [lift, step]) == 6
  expect moves_played(:full_harvest, stuck_moves + [Move.lift(:south_east), lift]) == 4
  for heading in Heading.all {
    expect moves_played(:full_harvest, stuck_moves + [Move.steer(heading), lift]) == 4
    expect moves_played(:full_harvest, stuck_moves + [lift, :lift(heading), step]) == 5
    expect moves_played(:full_harvest, [:steer(:north_east), :lift(heading), step]) == 1
    for count in 0..=stuck_moves.size {
      expect moves_played(:sudden_stop, stuck_moves[..count] + [Move.lift(heading), step]) == count
    }
  }
}

fn moves_after_undo(poppy: Player, cornflower: Player) -> Size? {
  // Poppy's second step is a cut. Cornflower then chooses, and steers.
  moves: List<Move> = [
    :steer(:north_east), :steer(:north_east), :steer(:north), :keep(:right), :steer(:south_east),
  ]
  record = Record { poppy, cornflower, moves }
  record.undone(record.positions()).map(it => it.moves.size)
}

test "an undo takes back a person's last move, and the computer's since" {
  expect moves_after_undo(:person, :person) == 4
  expect moves_after_undo(:person, :farmhand) == 2
  expect moves_after_undo(:farmhand, :farmhand) is none
  expect Record {}.undone(Record {}.positions()) is none
}

test "for an undo, a lift is the cutter's move" {
  record = Record { kind: :full_harvest, moves: stuck_moves + [Move.lift(:east)] }
  expect record.undone(record.positions())?.moves == stuck_moves
  swapped = Record { ..record, poppy: :farmhand, cornflower: :person }
  expect swapped.undone(swapped.positions()).map(it => it.moves.size) == 3
}

test "a record only follows on from its own past" {
  start = Record { moves: [:steer(:east)] }
  later = Record { moves: [:steer(:east), :steer(:north)] }
  expect later.moves_since(start) == [Move.steer(:north)]
  expect start.moves_since(later) is none
  expect Record { ..later, field: 2 }.moves_since(start) is none
  expect later.moves_since(Record { moves: [:steer(:north_east)] }) is none
}
