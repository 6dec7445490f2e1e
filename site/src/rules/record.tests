import random
import ./game { each_kind, stuck_moves }
import ./grid { Heading }

test "a record is replayed as far as its first illegal move" {
  record = Record {
    field: 1,
    moves: [:steer(:east), :steer(:north), :steer(:south), :steer(:east)],
  }

  expect record.positions().map(game => game.furrow.steps()) == [0, 1, 2]
}

fn moves_played(kind: Kind, moves: List<Move>) -> Int {
  Record { kind, moves }.positions().size - 1
}

test "a lift that's missing, misplaced or in the wrong kind of game stops the playback" {
  (lift, step) = (Move.lift(:east), Move.steer(:east))
  expect moves_played(:full_harvest, stuck_moves + [lift, step]) == 6
  expect moves_played(:full_harvest, stuck_moves + [Move.lift(:south_east), lift]) == 4
  for heading in Heading.all {
    expect moves_played(:full_harvest, stuck_moves + [Move.steer(heading), lift]) == 4
    expect moves_played(:full_harvest, stuck_moves + [lift, :lift(heading), step]) == 5
    expect moves_played(:full_harvest, [:steer(:north_east), :lift(heading), step]) == 1
    for count in 0..=stuck_moves.size {
      expect moves_played(:sudden_stop, stuck_moves[..count] + [Move.lift(heading), step]) == count
    }
  }
}

fn moves_after_undo(poppy: Player, cornflower: Player) -> Size? {
  // Poppy's second step is a cut. Cornflower then chooses, and steers.
  moves: List<Move> = [
    :steer(:north_east), :steer(:north_east), :steer(:north), :keep(:right), :steer(:south_east),
  ]
  record = Record { poppy, cornflower, moves }
  record.undone(record.positions()).map(it => it.moves.size)
}

test "an undo takes back a person's last move, and the computer's since" {
  expect moves_after_undo(:person, :person) == 4
  expect moves_after_undo(:person, :farmhand) == 2
  expect moves_after_undo(:farmhand, :farmhand) is none
  expect Record {}.undone(Record {}.positions()) is none
}

test "for an undo, a lift is the cutter's move" {
  record = Record { kind: :full_harvest, moves: stuck_moves + [Move.lift(:east)] }
  expect record.undone(record.positions())?.moves == stuck_moves
  swapped = Record { ..record, poppy: :farmhand, cornflower: :person }
  expect swapped.undone(swapped.positions()).map(it => it.moves.size) == 3
}

test "a record only follows on from its own past" {
  start = Record { moves: [:steer(:east)] }
  later = Record { moves: [:steer(:east), :steer(:north)] }
  expect later.moves_since(start) == [Move.steer(:north)]
  expect start.moves_since(later) is none
  expect Record { ..later, field: 2 }.moves_since(start) is none
  expect later.moves_since(Record { moves: [:steer(:north_east)] }) is none
}

fn latest(record: Record) -> Game {
  record.positions().last() else panic("a game has a first position")
}

fn after_switch(record: Record) -> Record {
  record.switched(record.positions()) else panic("the switch was refused")
}

test "a lift outlasts a switch to Sudden stop, and an undo takes back the lift but not the switch" {
  record = after_switch(Record { kind: :full_harvest, moves: stuck_moves + [Move.lift(:east)] })
  expect record.positions().size == 6 and latest(record).kind == :sudden_stop

  earlier = record.undone(record.positions()) else panic("Poppy made the lift")
  expect latest(earlier).kind == :sudden_stop and latest(earlier).phase == :lifting
}

test "a choice that's taken back is made again in the current kind" {
  record = after_switch(Record { kind: :full_harvest, cornflower: :person, moves: stuck_moves })
  earlier = record.undone(record.positions()) else panic("Cornflower made the choice")
  expect latest(Record { ..earlier, moves: stuck_moves }).phase == :over
}

test "a record can't make a Full harvest game of one that was cut short" {
  ended = Record { moves: stuck_moves }
  expect ended.switched(ended.positions()) is none
  tampered = Record { ..ended, kind: :full_harvest, in_other_kind: [0, 1, 2, 3] }
  expect latest(tampered).phase is :choosing(_)
}

test "a switch can't bring back the moves after one that was refused" {
  record = Record { moves: [:steer(:east), :lift(:north), :steer(:east)], in_other_kind: [-1, 9] }
  expect after_switch(record)
    == Record { kind: :full_harvest, moves: [:steer(:east)], in_other_kind: [0] }
}

// The model keeps every position as it was played, and never plays a record back.
test "through any moves, switches and undos, a record plays back to the game that was played" (
  field: FieldNumber,
  seed: u32,
) {
  set_time_limit(120s)
  var rng = random.new(seed)
  var record = Record { field, kind: each_kind(), cornflower: :person }
  var played: List<Game> = [Game(sow(field), record.kind)]
  for _ in 0..40 {
    (positions, game) = (record.positions(), played[played.size - 1])
    expect positions == played
    roll = rng.below(6)
    if roll == 0 and record.undone(positions) is some(earlier) {
      record = earlier
      _ = played.pop()
    } else if roll <= 2 and record.switched(positions) is some(other) {
      expect after_switch(other) == record and other.moves_since(record) is none
      for edit it in played { expect it.switch_to(record.kind.other()) }
      record = other
    } else if rng.choice(game.legal_moves()) is some(move) {
      record.moves.push(move)
      played.push(game.after(move))
    }
  }
}
