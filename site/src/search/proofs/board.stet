// Why the board plays as the game does.
part of board

proof fn one_more_post(posts: u64, added: Post) {
  claim every post: Post {
    has_bit(posts | bit_at(added.x, added.y), 8 * post.y + post.x)
      == (has_bit(posts, 8 * post.y + post.x) or post == added)
  }
}

proof fn step_in_table(from: Post, heading: Heading) {
  claim is_step_from(steps.by_index[8 * (8 * from.y + from.x) + Int(heading)], from, heading)
}

// The board has this land in play, and this furrow.
spec fn has_ground(board: Board, land: Parcel, furrow: Furrow) -> Bool {
  covers(board.parcel, land)
    and marks_lines(board.plowed, furrow)
    and marks_posts(board.reached_posts, furrow)
    and board.anchor == 8 * furrow.anchor.y + furrow.anchor.x
    and is_enclosed(land, furrow)
}

proof fn same_open_step(board: Board, land: Parcel, furrow: Furrow, from: Post, heading: Heading) {
  spec found = board.open_step(8 * from.y + from.x, heading)

  require has_ground(board, land, furrow)

  claim (found is not none) == may_step(land, furrow, from, heading)
  claim if found is some(step) { is_step_from(step, from, heading) }

  step_in_table(from, heading)
  movement.step_by_its_left(land, furrow, from, heading)
  if from.toward(heading) is some(to) { bits.line_is_blocked(board.plowed, from, to) }
}

proof fn same_open_steps(board: Board, heading: Heading) {
  claim every it: Game {
    if board.mirrors(it) {
      (board.open_step(board.anchor, heading) is not none)
          == may_step(it.parcel, it.furrow, it.furrow.anchor, heading)
        and if board.open_step(board.anchor, heading) is some(step) {
          is_step_from(step, it.furrow.anchor, heading)
        }
    }
  } by {
    same_open_step(board, it.parcel, it.furrow, it.furrow.anchor, heading)
  }
}

proof fn same_has_step(board: Board, land: Parcel, furrow: Furrow, from: Post) {
  require has_ground(board, land, furrow)
  claim board.has_step(8 * from.y + from.x) == has_step(land, furrow, from)

  prove every heading: Heading {
    (board.open_step(8 * from.y + from.x, heading) is not none)
      == may_step(land, furrow, from, heading)
  } by {
    same_open_step(board, land, furrow, from, heading)
  }
}

proof fn same_landing(board: Board, land: Parcel, furrow: Furrow, heading: Heading) {
  require has_ground(board, land, furrow)
  claim (board.landing(heading) is not none) == may_lift(land, furrow, heading)
  claim if board.landing(heading) is some(to) {
    furrow.anchor.toward(heading) is some(post) and to == 8 * post.y + post.x
  }

  if furrow.anchor.toward(heading) is some(post) { same_has_step(board, land, furrow, post) }
}

proof fn same_landings(board: Board, heading: Heading) {
  claim every it: Game {
    if board.mirrors(it) {
      (board.landing(heading) is not none) == may_lift(it.parcel, it.furrow, heading)
    }
  } by {
    same_landing(board, it.parcel, it.furrow, heading)
  }
}

proof fn same_borders(plowed: Lines, furrow: Furrow) {
  require marks_lines(plowed, furrow)
  claim every one: Wedge, other: Wedge {
    plowed.leave_open(one, other) == is_open(one, other, furrow)
  }
}

// A flood from any wedge of a half fills just that half.
proof fn flood_fills_half(
  flood: Land,
  start: Land,
  field: Land,
  plowed: Lines,
  half: Parcel,
  furrow: Furrow,
  left: Wedge,
) {
  require bits.is_flood(flood, start, field, plowed) and marks_lines(plowed, furrow)
  require every wedge: Wedge { start.has(wedge) == (wedge == left) }
  require half.has(left) and every wedge in half { field.has(wedge) }
  require is_enclosed(half, furrow) and parcel.is_one_piece(half, furrow)
  claim covers(flood, half)

  same_borders(plowed, furrow)
  prove every one: Wedge, other: Wedge {
    is_open(one, other, furrow) == is_open(other, one, furrow)
  }

  prove plowed.enclose(half)
  prove every wedge: Wedge {
    if flood.has(wedge) { half.has(wedge) }
  }

  part = parcel.parcel_of(half.keys().filter(wedge => flood.has(wedge)))
  prove every wedge: Wedge { part.has(wedge) == flood.has(wedge) }
  prove is_enclosed(part, furrow)
  unfold parcel.is_one_piece(half, furrow)
}

spec fn follows(next: Board, board: Board, move: Move) -> Bool {
  every before: Game, after: Game {
    if board.mirrors(before) and before.allows(move) and leads_to(before, move, after) {
      next.mirrors(after)
    }
  }
}

proof fn same_steps(board: Board, heading: Heading, step: Step, next: Board) {
  require board.open_step(board.anchor, heading) returns _
    and board.open_step(board.anchor, heading) == step
  require board.after_step(step) returns _ and board.after_step(step) == next
  claim follows(next, board, :steer(heading))

  same_open_steps(board, heading)
  prove every before: Game, after: Game {
    if board.mirrors(before)
        and before.phase is :steering
        and leads_to(before, :steer(heading), after) {
      next.mirrors(after)
    }
  } by {
    same_step(board, before, heading, step, next, after)
  }
}

proof fn same_choices(board: Board, half: Half, next: Board) {
  require board.after_choice(half) returns _ and board.after_choice(half) == next
  claim follows(next, board, :keep(half))

  prove every before: Game, after: Game {
    if board.mirrors(before) and leads_to(before, :keep(half), after) { next.mirrors(after) }
  } by {
    same_choice(board, before, half, next, after)
  }
}

proof fn same_lifts(board: Board, heading: Heading, next: Board) {
  require board.landing(heading) is some(to) and board.after_lift(to) == next
  claim follows(next, board, :lift(heading))

  prove every before: Game, after: Game {
    if board.mirrors(before)
        and before.phase is :lifting
        and leads_to(before, :lift(heading), after) {
      next.mirrors(after)
    }
  } by {
    same_lift(board, before, heading, next, after)
  }
}

proof fn same_lift(board: Board, before: Game, heading: Heading, next: Board, after: Game) {
  require board.mirrors(before) and before.phase is :lifting and made_lift(before, heading, after)
  require board.landing(heading) is some(to) and board.after_lift(to) == next
  claim next.mirrors(after)

  same_landing(board, before.parcel, before.furrow, heading)
  prove marks_lines(next.plowed, after.furrow)
  prove marks_posts(next.reached_posts, after.furrow)
}

proof fn same_step(
  board: Board,
  before: Game,
  heading: Heading,
  step: Step,
  next: Board,
  after: Game,
) {
  spec (from, to) = (before.furrow.anchor, after.furrow.anchor)

  require board.mirrors(before) and before.phase is :steering and took_step(before, heading, after)
  require is_step_from(step, from, heading)
    and board.after_step(step) returns _
    and board.after_step(step) == next

  claim next.mirrors(after)

  bits.one_more_line(board.plowed, next.plowed, from, to)

  prove marks_lines(next.plowed, after.furrow)
  prove marks_posts(next.reached_posts, after.furrow)
  prove (board.reached_posts & (u64(1) << step.to) != 0)
    == has_bit(board.reached_posts, 8 * to.y + to.x)
  if after.phase is :choosing(cut) and from.left_of(heading) is some(left) {
    game.halves_are_enclosed(after)
    flood_fills_half(
      next.left_half, step.left, board.parcel, next.plowed, cut.left, after.furrow, left,
    )
  }
}

spec fn has_crop(board: Board, sown: [Sheaf]) -> Bool {
  marks_sheaves(board.poppy_sheaves, sown, :poppy)
    and marks_sheaves(board.cornflower_sheaves, sown, :cornflower)
}

proof fn same_sheaves(board: Board, land: Land, real: Parcel, sown: [Sheaf]) {
  spec sheaves = harvest.sheaves_in(real, sown)

  require has_crop(board, sown) and covers(land, real)

  claim board.sheaves_in(land)
    == (sheaves.count(it => it.owner == :poppy), sheaves.count(it => it.owner == :cornflower))
  claim (board.sheaves_in(land) == (0, 0)) == every sheaf in sown { not real.has(sheaf.wedge) }
  claim (board.sheaves_in(land) == (0, 0)) == sheaves.is_empty()
}

proof fn same_sale(board: Board, land: Land, sale: Harvest, sown: [Sheaf]) {
  require has_crop(board, sown) and covers(land, sale.land) and board.price == sale.price
  require sale.sheaves == harvest.sheaves_in(sale.land, sown)
  claim board.gain_from(land, sale.cutter) == owed(:poppy, sale) - owed(:cornflower, sale)
  claim (board.sheaves_in(land) == (0, 0)) == sale.sheaves.is_empty()

  same_sheaves(board, land, sale.land, sown)
}

// The board has sold some land, and has `kept` left.
spec fn is_after_sale(sold: Board, board: Board, kept: Parcel, sale: Harvest) -> Bool {
  covers(sold.parcel, kept)
    and sold.price == transition.price_beyond(sale)
    and sold.lead == board.lead + owed(:poppy, sale) - owed(:cornflower, sale)
    and sold == Board {
      ..board,
      parcel: sold.parcel,
      price: sold.price,
      lead: sold.lead,
      stage: sold.stage,
      left_half: sold.left_half,
    }
}

proof fn same_reaping(board: Board, land: Land, kept: Parcel, sale: Harvest, sown: [Sheaf]) {
  require has_crop(board, sown) and covers(land, sale.land) and board.price == sale.price
  require sale.sheaves == harvest.sheaves_in(sale.land, sown) and board.parcel.is_in_field()
  require every wedge: Wedge {
    kept.has(wedge) == (board.parcel.has(wedge) and not sale.land.has(wedge))
  }

  require board.lead.abs() <= 1 << 62
  claim board.reaped(land, sale.cutter) returns _
    and is_after_sale(board.reaped(land, sale.cutter), board, kept, sale)
  claim (board.reaped(land, sale.cutter).lead - board.lead).abs() <= 20_480

  same_sale(board, land, sale, sown)
  bits.land_by_wedges(board.parcel, land)
  prove board.gain_from(land, sale.cutter).abs() <= 20_480
  prove covers(board.parcel.without(land), kept)
  prove board.reaped(land, sale.cutter).price == transition.price_beyond(sale)
}

proof fn same_first_sale(board: Board, before: Game, half: Half, after: Game) {
  spec sold = board.after_sale(half)

  require board.mirrors(before) and made_choice(before, half, after)

  claim board.after_sale(half) returns _ and sold.lead.abs() <= 1 << 62
  claim if before.phase is :choosing(cut) {
    is_after_sale(sold, board, cut.land(half), after.harvests[before.harvests.size])
      and sold.stage == :steering
  }

  if before.phase is :choosing(cut) {
    sale = after.harvests[before.harvests.size]
    game.lead_is_limited(before)
    bits.land_by_wedges(board.parcel, board.left_half)
    prove covers(board.discarded_by(half), sale.land)
    same_reaping(board, board.discarded_by(half), cut.land(half), sale, before.sown)
  }
}

proof fn same_stage(board: Board, land: Parcel, furrow: Furrow, sown: [Sheaf]) {
  require has_ground(board, land, furrow) and has_crop(board, sown)
  require sown.size <= Size.max_items()
  claim board.stage_after_sale() returns _
    and is_stage_of(
      board.stage_after_sale(),
      transition.phase_after_keeping(land, furrow, sown, board.kind),
    )

  same_sheaves(board, board.parcel, land, sown)
  same_has_step(board, land, furrow, furrow.anchor)
  prove every heading: Heading {
    (board.landing(heading) is not none) == may_lift(land, furrow, heading)
  } by {
    same_landing(board, land, furrow, heading)
  }
}

proof fn same_choice(board: Board, before: Game, half: Half, next: Board, after: Game) {
  require board.mirrors(before) and made_choice(before, half, after)
  require board.after_choice(half) returns _ and board.after_choice(half) == next
  claim next.mirrors(after)

  if before.phase is :choosing(cut) {
    same_first_sale(board, before, half, after)
    sold = board.after_sale(half)
    game.halves_are_enclosed(before)
    same_stage(sold, cut.land(half), before.furrow, before.sown)
    if after.phase is :over {
      same_reaping(
        sold,
        sold.parcel,
        after.parcel,
        after.harvests[after.harvests.size - 1],
        before.sown,
      )
    }
  }
}

proof fn same_gain(board: Board, before: Game, half: Half, after: Game) {
  require board.mirrors(before) and leads_to(before, :keep(half), after)
  claim after.harvests.get(before.harvests.size) is some(sale)
    and board.gain_of(half) == owed(board.turn, sale) - owed(board.turn.rival(), sale)

  unfold leads_to(before, :keep(half), after)
  bits.land_by_wedges(board.parcel, board.left_half)
  same_sheaves(
    board,
    board.discarded_by(half),
    after.harvests[before.harvests.size].land,
    before.sown,
  )
}
