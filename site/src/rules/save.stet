// A record as the browser keeps it. All the rules for saves that earlier pages wrote are here.
import json { Json }
import ./game { Kind, Move }
import ./record { Player, Record }
import ./sowing { FieldNumber }

pub data Save {
  field: FieldNumber = 1,
  // A game that was saved before there were kinds has none, and was played without lifts.
  kind: Kind = :sudden_stop,
  poppy: Player = :person,
  cornflower: Player = :farmhand,
  moves: List<Move> = [],
}

pub Save is Json { removed = ["in_other_kind"] }

pub fn save_of(record: Record) -> Save {
  claim result.record() == record

  Record { field, kind, poppy, cornflower, moves } = record
  Save { field, kind, poppy, cornflower, moves }
}

pub fn Save.record(self) -> Record {
  Save { field, kind, poppy, cornflower, moves } = self
  Record { field, kind, poppy, cornflower, moves }
}

pub fn read_save(text: Str) -> Save? {
  save = try json.try_decode<Save>(text)
  save.reopened((try json.try_decode<Switches>(text)).in_other_kind)
}

// A game with a lift could once be switched to Sudden stop. Saves from then also have the indexes
// of the moves that were made while the game was of the other kind.
data Switches { in_other_kind: List<Int> = [] }
Switches is Json

// A game that has a lift opens as Full harvest, whichever kind it was saved as.
fn Save.reopened(self, in_other_kind: [Int]) -> Save {
  claim result == Save { ..self, kind: result.kind }

  if @kind == :full_harvest { return self }
  harvest = Save { ..self, kind: :full_harvest }
  positions = harvest.record().positions()
  made = positions.size - 1

  // A last choice that was made in Sudden stop ended the game, and brought no lift.
  is_due = positions[made].phase is :lifting and in_other_kind.has(made - 1)
  if is_due or not positions[made].furrow.is_unbroken() { harvest } else { self }
}
