// A game as it's written down: which field and kind, who is playing, and the moves so far.
import json { Json }
import ./furrow { Furrow }
import ./game { Game, Kind, Move, gate, leads_to }
import ./grid { whole_field }
import ./harvest { Farmer }
import ./sowing { FieldNumber, sow }

part proofs/record

// `depth` is how many steps the computer looks ahead.
pub table Player | label: Str | depth: u8? {
  person         | "A person" | none
  farmhand       | "Farmhand" | 2
  neighbor       | "Neighbor" | 5
  old_hand       | "Old hand" | 11
}

pub data Record {
  field: FieldNumber = 1,
  // This is the kind that the game is now. One that was saved before there were kinds has none, and
  // was played without lifts.
  kind: Kind = :sudden_stop,
  poppy: Player = :person,
  cornflower: Player = :farmhand,
  moves: List<Move> = [],
  // The indexes of the moves that were made while the game was of the other kind.
  in_other_kind: List<Int> = [],
}

pub Record is Json

pub fn Record.player(self, farmer: Farmer) -> Player {
  if farmer == :poppy { @poppy } else { @cornflower }
}

pub fn Record.waits_for_person(self, game: Game) -> Bool {
  game.phase is not :over and @player(game.turn()) == :person
}

// The kind that the game was when the move with this index was made.
fn Record.kind_at(self, index: Int) -> Kind {
  if @in_other_kind.has(index) { @kind.other() } else { @kind }
}

// The game before any move, and after each one. Each move is made in the kind that it first was,
// and each position is left in the current kind. This stops at a move that isn't allowed, which
// only a record that's been tampered with has.
pub fn Record.positions(self) -> List<Game> {
  claim 1 <= result.size <= @moves.size + 1
  claim result[0].sown == sow(@field) and result[0].furrow.steps() == 0
  claim result[0].harvests.is_empty() and every game in result { game.kind == @kind }

  // The moves are made in order.
  claim every i in 1..result.size {
    kind = @kind_at(i - 1)
    leads_to(result[i - 1].in_kind(kind), @moves[i - 1], result[i].in_kind(kind))
  }

  // None is dropped unless the rules refuse it, or it would cut a Full harvest game short.
  claim if @moves.get(result.size - 1) is some(move) {
    last = result[result.size - 1].in_kind(@kind_at(result.size - 1))
    not last.allows(move) or (@kind == :full_harvest and last.after(move).was_cut_short())
  }

  // However it has been switched, a Full harvest game is never cut short.
  claim if @kind == :full_harvest {
    every game in result { not game.was_cut_short() }
  }

  // In a Sudden stop game that's never been switched, the anchor is never lifted.
  claim if @kind == :sudden_stop and @in_other_kind.is_empty() {
    every game in result { game.phase is not :lifting and game.furrow.is_unbroken() }
  }

  // These say exactly what each position is, for the proof that compares two records.
  claim identical(result[0].parcel, whole_field()) and identical(result[0].sown, sow(@field))
  claim identical(result[0].furrow, Furrow(gate)) and result[0].phase is :steering
  claim every i in 1..result.size {
    before = result[i - 1].in_kind(@kind_at(i - 1))
    before.allows(@moves[i - 1])
      and identical(result[i], before.after(@moves[i - 1]).in_kind(@kind))
  }

  var game = Game(sow(@field), @kind)
  var positions: List<Game> = [game]
  for at, move in @moves {
    invariant positions.size == at + 1 and identical(positions[at], game)

    if not (game.switch_to(@kind_at(at)) and game.play(move) and game.switch_to(@kind)) { break }
    positions.push(game)
  }

  positions
}

// The same game with only its first moves. It stays the kind that it is now, and so is its next
// move.
pub fn Record.up_to(self, count: Int) -> Record {
  require 0 <= count <= @moves.size
  claim result == Record { ..self, moves: @moves[..count], in_other_kind: result.in_other_kind }
  claim every i: Int {
    result.kind_at(i) == if i < count { @kind_at(i) } else { @kind }
  }

  Record { ..self, moves: @moves[..count], in_other_kind: @in_other_kind.filter(i => i < count) }
}

// The same game in the other kind, or none if the rules refuse the switch.
pub fn Record.switched(self, positions: [Game]) -> Record? {
  require 1 <= positions.size <= @moves.size + 1
  claim (result is none)
    == (@kind == :sudden_stop and positions[positions.size - 1].was_cut_short())

  // It has the same field, players and moves, and each of those is still of the kind that it was.
  claim if result is some(other) {
    other.kind != @kind
      and (other.field, other.poppy, other.cornflower) == (@field, @poppy, @cornflower)
      and other.moves == @moves[..positions.size - 1]
      and every i in 0..other.moves.size { other.kind_at(i) == @kind_at(i) }
  }

  made = positions.size - 1
  var game = copy positions[made]
  if not game.switch_to(@kind.other()) { return none }
  in_other_kind = List.filled_by(made, i => i).filter(i => not @in_other_kind.has(i))
  Record { ..self, kind: game.kind, moves: @moves[..made], in_other_kind }
}

// Goes back to just before the last move that a person made, or is none if nobody has made one.
pub fn Record.undone(self, positions: [Game]) -> Record? {
  require 1 <= positions.size <= @moves.size + 1
  spec made = positions.size - 1
  claim (result is none) == every i in 0..made { not @waits_for_person(positions[i]) }

  // It's the same game, less one move of a person's and any of the computer's that followed.
  claim if result is some(earlier) {
    kept = earlier.moves.size
    kept < made
      and earlier == @up_to(kept)
      and every i in kept..made { @waits_for_person(positions[i]) == (i == kept) }
  }

  count = try positions[..positions.size - 1].find_last_where(game => @waits_for_person(game))
  @up_to(count)
}

// The moves that have been made since an earlier record, if this is the same game gone further in
// the same kind.
pub fn Record.moves_since(self, earlier: Record) -> List<Move>? {
  count = earlier.moves.size
  if count > @moves.size or (Record { ..self, moves: @moves[..count] }) != earlier { return none }
  @moves[count..]
}

// The page shows what a record plays back to, and so does a reload. After a switch, that's the same
// game at every move, with the same furrow, patches, price and farmer to move.
pub proof fn a_switch_changes_only_the_kind(record: Record) {
  claim if record.positions() returns before
      and record.switched(before) returns some(other)
      and other.positions() returns after {
    after.size == before.size
      and every i, game in after { identical(game, before[i].in_kind(other.kind)) }
  }

  if record.positions() returns before
      and record.switched(before) returns some(other)
      and other.positions() returns after {
    same_positions(record, other, before, after, before.size - 1)
  }
}
