// A game as it's written down: which field and kind, who is playing, and the moves so far.
import ./furrow { Furrow }
import ./game {
  Game, Kind, Move, a_lift_is_for_good, a_move_ignores_the_kind, full_harvest_leaves_no_crop, gate,
}
import ./grid { whole_field }
import ./harvest { Farmer }
import ./sowing { FieldNumber, sow }
import ./transition { leads_to }

part proofs/record

// `depth` is how many steps the computer looks ahead.
pub table Player | label: Str | depth: u8? {
  person         | "A person" | none
  farmhand       | "Farmhand" | 2
  neighbor       | "Neighbor" | 5
  old_hand       | "Old hand" | 11
}

pub data Record {
  field: FieldNumber = 1,
  kind: Kind,
  poppy: Player = :person,
  cornflower: Player = :farmhand,
  moves: List<Move> = [],
}

pub fn Record.player(self, farmer: Farmer) -> Player {
  if farmer == :poppy { @poppy } else { @cornflower }
}

pub fn Record.waits_for_person(self, game: Game) -> Bool {
  game.phase is not :over and @player(game.turn()) == :person
}

// The game before any move, and after each one. This stops at a move that isn't allowed, which only
// a record that's been tampered with has.
pub fn Record.positions(self) -> List<Game> {
  claim 1 <= result.size <= @moves.size + 1
  claim every game in result { game.kind == @kind }

  // It starts on the whole of its own field, with nothing dug or sold.
  claim identical(result[0].parcel, whole_field()) and identical(result[0].sown, sow(@field))
  claim identical(result[0].furrow, Furrow(gate)) and result[0].phase is :steering
  claim result[0].harvests.is_empty()

  // The moves are made in order, and none is dropped unless the rules refuse one.
  claim every i in 1..result.size { leads_to(result[i - 1], @moves[i - 1], result[i]) }
  claim if @moves.get(result.size - 1) is some(move) { not result[result.size - 1].allows(move) }

  // However it has been switched, a Full harvest game is never cut short.
  claim if @kind == :full_harvest {
    every game in result { not game.was_cut_short() }
  }

  // A game has a lift from the choice that brings its first one, to the end.
  claim every i, game in result {
    game.has_lift() == any earlier in 0..=i { result[earlier].phase is :lifting }
  }

  // This says exactly what each later position is, for the proof that compares two records.
  claim every i in 1..result.size {
    result[i - 1].allows(@moves[i - 1])
      and result[i - 1].after(@moves[i - 1]) returns _
      and identical(result[i], result[i - 1].after(@moves[i - 1]))
  }

  var game = Game(sow(@field), @kind)
  var positions: List<Game> = [game]
  for at, move in @moves {
    invariant positions.size == at + 1 and identical(positions[at], game)

    if not game.play(move) { break }
    proof a_lift_is_for_good(positions[at], move, game)
    proof if @kind == :full_harvest and game.phase is :over {
      full_harvest_leaves_no_crop(positions[at], move, game)
    }

    positions.push(game)
  }

  positions
}

// The same game with only its first moves.
pub fn Record.up_to(self, count: Int) -> Record {
  require 0 <= count <= @moves.size

  Record { ..self, moves: @moves[..count] }
}

// The moves that have been made since an earlier record, if this is the same game gone further in
// the same kind.
pub fn Record.moves_since(self, earlier: Record) -> List<Move>? {
  count = earlier.moves.size
  if count > @moves.size or @up_to(count) != earlier { return none }
  @moves[count..]
}

// The same game in the other kind, or none if the rules refuse the switch.
//
// `positions` has to be this record's own, from Record.positions. The page asks after every move
// and already has them, so passing them saves playing the whole game back again.
pub fn Record.switched(self, positions: [Game]) -> Record? {
  require 1 <= positions.size <= @moves.size + 1
  spec game = positions[positions.size - 1]
  claim (result is none)
    == if game.kind == :full_harvest { game.has_lift() } else { game.was_cut_short() }

  // It has the same field, players and moves.
  claim if result is some(other) {
    other.kind != @kind
      and other == Record { ..self, kind: other.kind, moves: @moves[..positions.size - 1] }
  }

  made = positions.size - 1
  if not positions[made].can_switch() { return none }
  Record { ..@up_to(made), kind: @kind.other() }
}

// Goes back to just before the last move that a person made, or is none if nobody has made one.
// `positions` has to be this record's own, as for `switched`.
pub fn Record.undone(self, positions: [Game]) -> Record? {
  require 1 <= positions.size <= @moves.size + 1
  spec made = positions.size - 1
  claim (result is none) == every i in 0..made { not @waits_for_person(positions[i]) }

  // It's the same game, less one move of a person's and any of the computer's that followed.
  claim if result is some(earlier) {
    kept = earlier.moves.size
    kept < made
      and earlier == Record { ..self, moves: @moves[..kept] }
      and every i in kept..made { @waits_for_person(positions[i]) == (i == kept) }
  }

  count = try positions[..positions.size - 1].find_last_where(game => @waits_for_person(game))
  @up_to(count)
}

// The page shows what a record plays back to, and so does a reload. After a switch, that's the same
// game at every move, with the same furrow, patches, price and farmer to move.
pub proof fn a_switch_changes_only_the_kind(record: Record) {
  claim if record.positions() returns before
      and record.switched(before) returns some(other)
      and other.positions() returns after {
    after.size == before.size
      and every i, game in after { identical(game, before[i].in_kind(other.kind)) }
  }

  if record.positions() returns before
      and record.switched(before) returns some(other)
      and other.positions() returns after {
    same_positions(record, other, before, after, before.size - 1)
  }
}
