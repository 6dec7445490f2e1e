// A game as it's written down: which field and kind, who is playing, and the moves so far.
import json { Json }
import ./game { Game, Kind, Move, leads_to }
import ./harvest { Farmer }
import ./sowing { FieldNumber, sow }

// `depth` is how many steps the computer looks ahead.
pub table Player | label: Str | depth: u8? {
  person         | "A person" | none
  farmhand       | "Farmhand" | 2
  neighbor       | "Neighbor" | 5
  old_hand       | "Old hand" | 11
}

pub data Record {
  field: FieldNumber = 1,
  // A game that was saved before there were kinds has none, and was played without lifts.
  kind: Kind = :sudden_stop,
  poppy: Player = :person,
  cornflower: Player = :farmhand,
  moves: List<Move> = [],
}

pub Record is Json

pub fn Record.player(self, farmer: Farmer) -> Player {
  if farmer == :poppy { @poppy } else { @cornflower }
}

pub fn Record.waits_for_person(self, game: Game) -> Bool {
  game.phase is not :over and @player(game.turn()) == :person
}

// The game before any move, and after each one. This stops at a move that isn't allowed, which only
// a record that's been tampered with has.
pub fn Record.positions(self) -> List<Game> {
  claim 1 <= result.size <= @moves.size + 1
  claim result[0].sown == sow(@field) and result[0].furrow.steps() == 0
  claim result[0].kind == @kind and result[0].harvests.is_empty()

  // The moves are made in order, and none is dropped unless the rules refuse one.
  claim every i in 1..result.size { leads_to(result[i - 1], @moves[i - 1], result[i]) }
  claim if @moves.get(result.size - 1) is some(move) { not result[result.size - 1].allows(move) }

  var game = Game(sow(@field), @kind)
  var positions: List<Game> = [game]
  for at, move in @moves {
    invariant positions.size == at + 1 and identical(positions[at], game)

    if not game.play(move) { break }
    positions.push(game)
  }

  positions
}

// Goes back to just before the last move that a person made, or is none if nobody has made one.
pub fn Record.undone(self, positions: [Game]) -> Record? {
  require 1 <= positions.size <= @moves.size + 1
  spec made = positions.size - 1
  claim (result is none) == every i in 0..made { not @waits_for_person(positions[i]) }

  // It's the same game, less one move of a person's and any of the computer's that followed.
  claim if result is some(earlier) {
    kept = earlier.moves.size
    kept < made
      and earlier == Record { ..self, moves: @moves[..kept] }
      and every i in kept..made { @waits_for_person(positions[i]) == (i == kept) }
  }

  count = try positions[..positions.size - 1].find_last_where(game => @waits_for_person(game))
  Record { ..self, moves: @moves[..count] }
}

// The moves that have been made since an earlier record, if this is the same game gone further.
pub fn Record.moves_since(self, earlier: Record) -> List<Move>? {
  count = earlier.moves.size
  if count > @moves.size or (Record { ..self, moves: @moves[..count] }) != earlier { return none }
  @moves[count..]
}
