import random
import ./game { Game }
import ./samples { full_harvest, lifted_in_triangle }
import ./sowing { sow }

pub fn text_of(record: Record) -> Text { json.encode(save_of(record)) }

pub fn opened(text: Str) -> Record? { read_save(text)?.record() }

test "a save has the field, the kind, the players and the moves" {
  moves = `[{"steer":"north_east"},{"steer":"north_west"},{"keep":"left"},{"lift":"south"}]`
  expect text_of(full_harvest(lifted_in_triangle, field: 7, cornflower: :old_hand))
    == `{"field":7,"kind":"full_harvest","poppy":"person","cornflower":"old_hand","moves":`
      + moves
      + "}"
}

// A save from when a game with a lift could be switched.
pub fn old_save(record: Record, in_other_kind: List<Int>) -> Text {
  start = text_of(record).strip_suffix("}") else panic("a record is an object")
  "{start},\"in_other_kind\":{json.encode(in_other_kind)}}"
}

// The model plays as that page did, when each choice went by the kind of its moment.
test "an old save keeps all its moves, and only changes its kind if it's Sudden stop with a lift" (
  field: FieldNumber,
  seed: u32,
) {
  set_time_limit(120s)
  var rng = random.new(seed)
  var game = Game(sow(field), :full_harvest)
  var moves = List<Move>(), kinds = List<Kind>(), has_lift = false
  for _ in 0..20 {
    move = rng.choice(game.legal_moves()) else return
    game = game.after(move)
    moves.push(move)
    kinds.push(if rng.chance(0.7) { :full_harvest } else { :sudden_stop })
    is_cut_short = game.phase == :lifting and kinds.last() == Kind.sudden_stop
    has_lift = has_lift or (game.phase == :lifting and not is_cut_short)
    for kind in Kind.all {
      if is_cut_short and kind == :full_harvest { continue }
      in_other_kind = List.filled_by(moves.size, i => i).filter(i => kinds[i] != kind)
      expected = Record { field, kind: if has_lift { :full_harvest } else { kind }, moves }
      expect opened(old_save(Record { field, kind, moves }, in_other_kind)) == expected
      expect expected.positions().size == moves.size + 1
    }

    if is_cut_short { return }
  }
}
