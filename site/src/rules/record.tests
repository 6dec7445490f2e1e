import random
import ./game { Phase }
import ./grid { Heading }
import ./harvest { Harvest }
import ./parcel { Parcel }
import ./samples {
  corner_sold, each_kind, full_harvest, last_of, latest, lifted_east, random_game, short_game,
  stuck_in_west, sudden_stop, takings, west_cut,
}
import ./save { opened, text_of }

test "a record is replayed as far as its first illegal move" {
  record = sudden_stop([:steer(:east), :steer(:north), :steer(:south), :steer(:east)])

  expect record.positions().map(game => game.furrow.steps()) == [0, 1, 2]
}

fn moves_played(kind: Kind, moves: List<Move>) -> Int {
  Record { kind, moves }.positions().size - 1
}

test "a lift that's missing, misplaced or in the wrong kind of game stops the playback" {
  (lift, step) = (Move.lift(:east), Move.steer(:east))
  expect moves_played(:full_harvest, stuck_in_west + [lift, step]) == 6
  expect moves_played(:full_harvest, stuck_in_west + [Move.lift(:south_east), lift]) == 4
  for heading in Heading.all {
    expect moves_played(:full_harvest, stuck_in_west + [Move.steer(heading), lift]) == 4
    expect moves_played(:full_harvest, stuck_in_west + [lift, :lift(heading), step]) == 5
    expect moves_played(:full_harvest, [:steer(:north_east), :lift(heading), step]) == 1
    for count in 0..=stuck_in_west.size {
      expect moves_played(:sudden_stop, stuck_in_west[..count] + [Move.lift(heading), step])
        == count
    }
  }
}

fn moves_after_undo(poppy: Player, cornflower: Player) -> Size? {
  // Poppy's second step is a cut. Cornflower then chooses, and steers.
  moves = corner_sold + [Move.steer(:south_east)]
  record = sudden_stop(moves, poppy: poppy, cornflower: cornflower)
  record.undone(record.positions()).map(it => it.moves.size)
}

test "an undo takes back a person's last move, and the computer's since" {
  expect moves_after_undo(:person, :person) == 4
  expect moves_after_undo(:person, :farmhand) == 2
  expect moves_after_undo(:farmhand, :farmhand) is none
  expect sudden_stop([]).undone(sudden_stop([]).positions()) is none
}

test "for an undo, a lift is the cutter's move" {
  record = full_harvest(lifted_east, cornflower: :farmhand)
  expect record.undone(record.positions())?.moves == stuck_in_west
  swapped = Record { ..record, poppy: :farmhand, cornflower: :person }
  expect swapped.undone(swapped.positions()).map(it => it.moves.size) == 3
}

test "a record only follows on from its own past" {
  start = sudden_stop([:steer(:east)])
  later = sudden_stop([:steer(:east), :steer(:north)])
  expect later.moves_since(start) == [Move.steer(:north)]
  expect start.moves_since(later) is none
  expect Record { ..later, field: 2 }.moves_since(start) is none
  expect later.moves_since(sudden_stop([:steer(:north_east)])) is none
}

fn after_switch(record: Record) -> Record {
  record.switched(record.positions()) else panic("the switch was refused")
}

fn is_refused(record: Record) -> Bool { record.switched(record.positions()) is none }

fn after_switch_and_choice(kind: Kind) -> Game {
  latest(Record { ..after_switch(Record { kind, moves: west_cut }), moves: stuck_in_west })
}

test "a choice goes by the kind that the game has been switched to" {
  lifting = after_switch_and_choice(:sudden_stop)
  expect lifting.phase == :lifting and takings(lifting) == (40, 20)
  ended = after_switch_and_choice(:full_harvest)
  expect ended.phase == :over and takings(ended) == (325, 305)
}

test "a switch to Sudden stop is refused from the choice that brings a lift, to the game's end" {
  for count in 0..=short_game.size {
    record = full_harvest(short_game[..count])
    expect is_refused(record) == (count >= 3)
  }
}

test "a choice that's taken back is made again in the current kind" {
  moves = west_cut + [Move.keep(:left)]
  record = after_switch(full_harvest(moves))
  earlier = record.undone(record.positions()) else panic("Cornflower made the choice")
  expect latest(Record { ..earlier, moves: stuck_in_west }).phase == :over
}

test "a record can't make a Full harvest game of one that was cut short" {
  ended = sudden_stop(stuck_in_west)
  expect is_refused(ended)
  expect latest(Record { ..ended, kind: :full_harvest }).phase == :lifting
}

test "a switch can't bring back the moves after one that was refused" {
  record = sudden_stop([:steer(:east), :lift(:north), :steer(:east)])
  expect after_switch(record) == full_harvest([:steer(:east)])
}

test "Sudden stop only refuses a switch once it has ended a game that Full harvest wouldn't have" (
  field: FieldNumber,
  seed: u32,
) {
  set_time_limit(120s)
  games = random_game(field, seed, :sudden_stop)
  var record = sudden_stop([], field: field)
  for i in 1..games.size {
    (before, game) = (games[i - 1], games[i])
    expect before.can_switch()
    move = before.legal_moves().first_where(it => before.after(it) == game) else panic("no move")
    if before.phase is :choosing(_) {
      harvest = latest(after_switch(record))
      for choice in before.legal_moves() {
        expect before.after(choice).can_switch() == (harvest.after(choice).phase != :lifting)
      }
    }

    record.moves.push(move)
  }
}

// All that a game has, apart from its kind.
fn land_and_coins(game: Game) -> (Furrow, Parcel, List<Harvest>, Int, Phase) {
  (game.furrow, game.parcel, game.harvests, game.price, game.phase)
}

// The model keeps every position as it was first played, and never plays an earlier move again.
test "through any moves, switches, undos and reloads, a record is the game that was played" (
  field: FieldNumber,
  seed: u32,
) {
  set_time_limit(120s)
  var rng = random.new(seed)
  var record = Record { field, kind: each_kind(), cornflower: :person }
  var played: List<Game> = [Game(sow(field), record.kind)]
  for _ in 0..40 {
    positions = record.positions()
    game = last_of(positions)
    expect positions.map(land_and_coins) == played.map(land_and_coins)
    expect opened(text_of(record)) == record
    has_lift = played.any(it => it.phase == :lifting)
    if record.kind == :sudden_stop { expect not has_lift }
    if record.kind == :full_harvest { expect is_refused(record) == has_lift }

    roll = rng.below(6)
    if roll == 0 and record.undone(positions) is some(earlier) {
      record = earlier
      _ = played.pop()
    } else if roll <= 2 and record.switched(positions) is some(other) {
      expect after_switch(other) == record and other.moves_since(record) is none
      record = other
    } else if rng.choice(game.legal_moves()) is some(move) {
      record.moves.push(move)
      played.push(game.after(move))
    }
  }
}
