// What the rules come to, in the form that other proofs use.
part of game

proof fn moves_are_open_steps(game: Game) {
  require game.phase is :steering
  claim game.can_go_on() == has_step(game.parcel, game.furrow, game.furrow.tip())

  prove every heading: Heading {
    game.allows(:steer(heading)) == may_step(game.parcel, game.furrow, game.furrow.tip(), heading)
  }
}

proof fn moves_are_lifts(game: Game) {
  require game.phase is :lifting
  claim game.can_go_on() == any heading: Heading { may_lift(game.parcel, game.furrow, heading) }

  prove every heading: Heading {
    game.allows(:lift(heading)) == may_lift(game.parcel, game.furrow, heading)
  }
}

// It's a loose limit, which only has to show that adding to a lead can't overflow.
pub proof fn lead_is_limited(game: Game) {
  claim game.lead().abs() <= 1 << 61

  pigeonhole_in_range(
    game.sown,
    it => 28 * it.wedge.row + 4 * it.wedge.column + Int(it.wedge.side),
    0,
    168,
  )
  prove every it in game.harvests { it.sheaves.size <= 168 }
}

pub proof fn halves_are_enclosed(game: Game) {
  claim if game.phase is :choosing(cut) {
    is_enclosed(cut.left, game.furrow) and is_enclosed(cut.right, game.furrow)
  }
}

pub spec fn took_step(before: Game, heading: Heading, after: Game) -> Bool {
  (from, to) = (before.furrow.tip(), after.furrow.tip())
  from.toward(heading) == to
    and after.furrow.lines == before.furrow.lines + [Line { from, to }]
    and after.parcel == before.parcel
    and after.sown == before.sown
    and after.kind == before.kind
    and after.price == before.price
    and after.lead() == before.lead()
    and after.phase is :steering | :choosing(_)
    and (after.phase is :choosing(_)) == before.furrow.meets(to)
    and if after.phase is :choosing(cut) {
      from.left_of(heading) is some(left) and cut.left.has(left)
    }
}

pub spec fn made_choice(before: Game, half: Half, after: Game) -> Bool {
  :choosing(cut) = before.phase else return false
  sale = after.harvests.get(before.harvests.size) else return false
  last = after.harvests[after.harvests.size - 1]
  lead = before.lead() + owed(:poppy, sale) - owed(:cornflower, sale)
  price = price_beyond(sale)
  is_kept = if after.phase is not :over {
    after.lead() == lead
      and after.price == price
      and every wedge: Wedge { after.parcel.has(wedge) == cut.land(half).has(wedge) }
  } else {
    last.cutter is none
      and last.price == price
      and after.lead() == lead + owed(:poppy, last) - owed(:cornflower, last)
      and after.price == price_beyond(last)
      and every wedge: Wedge { last.land.has(wedge) == cut.land(half).has(wedge) }
  }

  is_kept
    and after.phase == phase_after_keeping(cut.land(half), before.furrow, before.sown, before.kind)
    and after.kind == before.kind
    and identical(after.furrow, before.furrow)
    and identical(after.sown, before.sown)
    and (every wedge: Wedge { sale.land.has(wedge) == cut.land(half.other()).has(wedge) })
    and sale.price == before.price
    and sale.cutter == before.turn().rival()
}

pub spec fn made_lift(before: Game, heading: Heading, after: Game) -> Bool {
  before.furrow.tip().toward(heading) == after.furrow.tip()
    and identical(after.furrow.lines, before.furrow.lines)
    and after.parcel == before.parcel
    and after.sown == before.sown
    and after.kind == before.kind
    and after.price == before.price
    and after.lead() == before.lead()
    and after.phase is :steering
}

pub spec fn price_beyond(sale: Harvest) -> Int {
  if sale.sheaves.is_empty() { sale.price } else { max(sale.price - 1, 1) }
}

pub spec fn leads_to(before: Game, move: Move, after: Game) -> Bool {
  opaque

  match move {
    :steer(heading) => took_step(before, heading, after)
    :keep(half) => made_choice(before, half, after)
    :lift(heading) => made_lift(before, heading, after)
  }
}

// A lift always leaves a gap in the furrow, and nothing else does.
pub proof fn a_lift_is_for_good(before: Game, move: Move, after: Game) {
  require before.allows(move) and leads_to(before, move, after)
  claim after.has_lift() == (before.has_lift() or after.phase is :lifting)

  // The gap is between the end of the last step and the post where the anchor comes down.
  if move is :lift(_) {
    last = after.furrow.steps() - 1
    prove after.furrow.lines[last].to != after.furrow.start_of(last + 1)
  }
}

// The kind only matters to a choice that leaves the anchor stuck, with a post to lift to.
pub proof fn a_move_ignores_the_kind(game: Game, move: Move, other: Game) {
  require not game.has_lift() and identical(other, game.in_kind(game.kind.other()))
  claim if game.after(move) returns next and other.after(move) returns same and next.can_switch() {
    not next.has_lift() and identical(same, next.in_kind(other.kind))
  }

  if game.after(move) returns next and other.after(move) returns same and next.can_switch() {
    a_lift_is_for_good(game, move, next)
    if move is :keep(half) {
      cut_short_instead_of_a_lift(game, half, next)
      prove same.phase == next.phase
      prove identical(same.harvests, next.harvests)
    }
  }
}
