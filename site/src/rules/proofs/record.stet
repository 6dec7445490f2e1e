// Why a switched record plays back to the same positions, one move at a time.
part of record

proof fn same_positions(
  record: Record,
  other: Record,
  before: List<Game>,
  after: List<Game>,
  last: Int,
) {
  require record.positions() returns _ and identical(record.positions(), before)
  require record.switched(before) returns _ and identical(record.switched(before), some(other))
  require other.positions() returns _ and identical(other.positions(), after)
  require 0 <= last < before.size
  decreases last
  claim last < after.size
  claim every i in 0..=last { identical(after[i], before[i].in_kind(other.kind)) }

  if last == 0 { return }
  same_positions(record, other, before, after, last - 1)

  // Both records make the next move from the same position, and it brings no lift in either kind.
  prove if last < before.size - 1 { before[last].phase is not :over }
  prove before[last].can_switch()
  a_move_ignores_the_kind(before[last - 1], record.moves[last - 1], after[last - 1])
}
