// What the rules come to, in the form that other proofs use.
part of game

proof fn moves_are_open_steps(game: Game) {
  require game.phase is :steering
  claim game.can_go_on() == has_step(game.parcel, game.furrow, game.furrow.anchor)

  prove every heading: Heading {
    game.allows(:steer(heading)) == may_step(game.parcel, game.furrow, game.furrow.anchor, heading)
  }
}

proof fn moves_are_lifts(game: Game) {
  require game.phase is :lifting
  claim game.can_go_on() == any heading: Heading { may_lift(game.parcel, game.furrow, heading) }
  claim game.legal_moves().is_empty() == not game.can_go_on()

  prove every heading: Heading {
    game.allows(:lift(heading)) == may_lift(game.parcel, game.furrow, heading)
  }
}

// It's a loose limit, which only has to show that adding to a lead can't overflow.
pub proof fn lead_is_limited(game: Game) {
  claim game.lead().abs() <= 1 << 61

  pigeonhole_in_range(
    game.sown,
    it => 28 * it.wedge.row + 4 * it.wedge.column + Int(it.wedge.side),
    0,
    168,
  )
  prove every it in game.harvests { it.sheaves.size <= 168 }
}

pub proof fn halves_are_enclosed(game: Game) {
  claim if game.phase is :choosing(cut) {
    is_enclosed(cut.left, game.furrow) and is_enclosed(cut.right, game.furrow)
  }
}

// A lift always leaves a gap in the furrow, and nothing else does.
pub proof fn a_lift_is_for_good(before: Game, move: Move, after: Game) {
  require before.allows(move) and leads_to(before, move, after)
  claim after.has_lift() == (before.has_lift() or after.phase is :lifting)

  // The gap is between the end of the last step and the post where the anchor comes down.
  if move is :lift(_) {
    last = after.furrow.steps() - 1
    prove after.furrow.lines[last].to != after.furrow.start_of(last + 1)
  }
}

// A choice cuts a game short just where Sudden stop ends it and Full harvest would lift the anchor.
pub proof fn cut_short_instead_of_a_lift(before: Game, half: Half, after: Game) {
  require made_choice(before, half, after)
  claim if before.phase is :choosing(cut) {
    in_full = phase_after_keeping(cut.land(half), before.furrow, before.sown, :full_harvest)
    after.was_cut_short() == (before.kind == :sudden_stop and in_full is :lifting)
  }

  if before.phase is :choosing(cut)
      and after.phase is :over
      and after.harvests.last() is some(last) {
    land = cut.land(half)
    halves_are_enclosed(before)
    movement.same_land_same_play(land, last.land, before.furrow)
    prove every sheaf in before.sown { last.sheaves.has(sheaf) == land.has(sheaf.wedge) }
    if not last.sheaves.is_empty() {
      prove before.sown.has(last.sheaves[0]) and land.has(last.sheaves[0].wedge)
      if not any heading: Heading { may_lift(land, before.furrow, heading) } {
        movement.stuck_land_is_spent(land, before.furrow)
      }
    }
  }
}

// The kind only matters to a choice that leaves the anchor stuck, with a post to lift to.
pub proof fn a_move_ignores_the_kind(game: Game, move: Move, other: Game) {
  require not game.has_lift() and identical(other, game.in_kind(game.kind.other()))
  claim if game.after(move) returns next and other.after(move) returns same and next.can_switch() {
    not next.has_lift() and identical(same, next.in_kind(other.kind))
  }

  if game.after(move) returns next and other.after(move) returns same and next.can_switch() {
    a_lift_is_for_good(game, move, next)
    if move is :keep(half) {
      cut_short_instead_of_a_lift(game, half, next)
      prove same.phase == next.phase
      prove identical(same.harvests, next.harvests)
    }
  }
}
