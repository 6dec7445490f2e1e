// What holds for every game, beyond the claims on Game itself and on its moves.
part of game

// No sheaf is ever sold twice, or sold while it still stands, and the game can't end with one
// unsold.
pub proof fn every_sheaf_is_harvested_once(game: Game, sheaf: Sheaf) {
  require game.sown.has(sheaf)

  spec times = game.harvests.count(it => it.sheaves.has(sheaf))
  claim times == if game.standing().has(sheaf) { 0 } else { 1 }
  claim if game.phase is :over { times == 1 }

  prove every it in game.harvests { it.sheaves.has(sheaf) == it.land.has(sheaf.wedge) }
}

// The brief's rule again, on the map: the furrow runs along every edge that the two halves share.
pub proof fn only_a_complete_cut_splits(game: Game, left: Wedge, right: Wedge) {
  claim if game.phase is :choosing(cut)
      and cut.left.has(left)
      and cut.right.has(right)
      and adjoin(left, right) {
    any line in game.furrow.lines { runs_between(line.from, line.to, left, right) }
  }

  unfold parcel.is_open(left, right, game.furrow)
}

// A Full harvest game never ends while a sheaf stands in a parcel that a step from any post could
// go through. So on a field with no two sheaves in a square, its last parcel has one at most.
pub proof fn full_harvest_leaves_no_crop(before: Game, move: Move, after: Game) {
  require before.kind == :full_harvest and leads_to(before, move, after) and after.phase is :over
  claim after.harvests.last() is some(last)
    and (last.sheaves.is_empty()
      or every post: Post { not has_step(last.land, after.furrow, post) })
  claim if before.sown.all_distinct(it => (it.wedge.column, it.wedge.row)) {
    after.harvests.last() is some(last) and last.sheaves.size <= 1
  }

  // It can't have been cut short, which is all that the next theorem needs.
  if move is :keep(half) { cut_short_instead_of_a_lift(before, half, after) }
  a_switch_leaves_no_crop(before, move, after)
}

// The same goes for any game that wasn't cut short, such as one that ended in Sudden stop and may
// be switched to Full harvest.
pub proof fn a_switch_leaves_no_crop(before: Game, move: Move, after: Game) {
  require leads_to(before, move, after) and after.phase is :over and not after.was_cut_short()
  claim if before.sown.all_distinct(it => (it.wedge.column, it.wedge.row)) {
    after.harvests.last() is some(last) and last.sheaves.size <= 1
  }

  if move is :keep(half)
      and before.phase is :choosing(cut)
      and after.harvests.last() is some(last)
      and not last.sheaves.is_empty() {
    halves_are_enclosed(before)
    movement.same_land_same_play(cut.land(half), last.land, before.furrow)
    movement.stuck_land_is_spent(cut.land(half), before.furrow)
    movement.one_sheaf_to_a_square(last.land, before.sown, last.sheaves)
  }
}

// The most moves that the game could still have. Each step may bring a choice and a lift.
spec fn Game.moves_left(self) -> Int {
  before_step = match @phase {
    :choosing(_) => 2
    :lifting => 1
    :steering | :over => 0
  }

  3 * (15 * 13 - @furrow.steps()) + before_step
}

// There's no limit on lifts, but they can't keep a game going for ever.
pub proof fn every_game_ends(before: Game, move: Move, after: Game) {
  require before.allows(move) and leads_to(before, move, after)
  claim 0 <= after.moves_left() < before.moves_left()

  furrow.has_an_end(after.furrow)
}
