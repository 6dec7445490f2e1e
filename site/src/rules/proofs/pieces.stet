// A step leaves a parcel in one piece, or in two.
part of parcel

pub proof fn unplowed_land_is_one_piece(land: Parcel, furrow: Furrow) {
  require furrow.lines.is_empty()
  claim is_one_piece(land, furrow)

  prove every part: Parcel, wedge: Wedge {
    if is_enclosed(part, furrow) {
      part.has(wedge) == part.has(Wedge { column: 0, row: 0, side: :north })
    }
  } by {
    walk_to_corner(part, furrow, wedge)
  }
}

proof fn walk_to_corner(part: Parcel, furrow: Furrow, wedge: Wedge) {
  require furrow.lines.is_empty() and is_enclosed(part, furrow)
  decreases wedge.column + wedge.row
  claim part.has(wedge) == part.has(Wedge { column: 0, row: 0, side: :north })

  (north, west) = (Wedge { ..wedge, side: :north }, Wedge { ..wedge, side: :west })
  unplowed_edge(part, furrow, north, west)
  unplowed_edge(part, furrow, north, Wedge { ..wedge, side: :east })
  unplowed_edge(part, furrow, west, Wedge { ..wedge, side: :south })
  if wedge.row > 0 {
    next = Wedge { column: wedge.column, row: wedge.row - 1, side: :south }
    unplowed_edge(part, furrow, north, next)
    walk_to_corner(part, furrow, next)
  } else if wedge.column > 0 {
    next = Wedge { column: wedge.column - 1, row: wedge.row, side: :east }
    unplowed_edge(part, furrow, west, next)
    walk_to_corner(part, furrow, next)
  }
}

proof fn unplowed_edge(part: Parcel, furrow: Furrow, one: Wedge, other: Wedge) {
  require furrow.lines.is_empty() and is_enclosed(part, furrow) and adjoin(one, other)
  claim part.has(one) == part.has(other)

  unfold is_open(one, other, furrow)
}

// The furrow has gone one step further, between these two wedges of a parcel that was in one piece.
pub spec fn is_step(
  parcel: Parcel,
  before: Furrow,
  after: Furrow,
  heading: Heading,
  left: Wedge,
  right: Wedge,
) -> Bool {
  from = before.anchor
  extends(after, before)
    and from.toward(heading) == after.anchor
    and not before.has_line(from, after.anchor)
    and not before.crosses(from, after.anchor)
    and from.left_of(heading) == left
    and from.right_of(heading) == right
    and parcel.has(left)
    and parcel.has(right)
    and is_enclosed(parcel, before)
    and is_one_piece(parcel, before)
}

pub proof fn step_that_cuts(
  cut: Cut,
  parcel: Parcel,
  before: Furrow,
  after: Furrow,
  heading: Heading,
  left: Wedge,
  right: Wedge,
) {
  require is_step(parcel, before, after, heading, left, right)
  require divides(cut, parcel) and is_fenced(cut.left, parcel, after) and cut.left.has(left)
  claim before.meets(after.anchor) and cut.right.has(right)
  claim is_one_piece(cut.left, after) and is_one_piece(cut.right, after)

  a_step_closes_its_edges(before, after)
  prove is_enclosed(cut.left, after)
  prove is_enclosed(cut.right, after)
  if not before.meets(after.anchor) {
    way_round(cut.left, parcel, before, after, heading, left, right)
  }

  if cut.left.has(right) {
    all_or_nothing(cut.left, parcel, before, after, heading, left, right)

    // That would leave nothing for the right half.
    prove every wedge: Wedge { not cut.right.has(wedge) }
  }

  prove not cut.left.has(right)
  side_is_one_piece(cut.left, parcel, before, after, heading, left, right)
  side_is_one_piece(cut.right, parcel, before, after, heading, left, right)
}

pub proof fn step_that_doesnt_cut(
  parcel: Parcel,
  before: Furrow,
  after: Furrow,
  heading: Heading,
  left: Wedge,
  right: Wedge,
) {
  require is_step(parcel, before, after, heading, left, right)
  require is_joined(left, parcel, parcel, after)
  claim not before.meets(after.anchor) and is_one_piece(parcel, after)
  claim every way: Heading {
    after.anchor.left_of(way) is some(wedge) and parcel.has(wedge)
  }

  if before.meets(after.anchor) {
    closing_step_parts(parcel, before, after, heading, left, right)
  }

  a_step_closes_its_edges(before, after)
  way_round(parcel, parcel, before, after, heading, left, right)
  prove every part: Parcel {
    if is_enclosed(part, after) {
      every wedge in parcel { part.has(wedge) == part.has(left) }
    }
  } by {
    way_round(part, parcel, before, after, heading, left, right)
    all_or_nothing(part, parcel, before, after, heading, left, right)
  }
}

pub proof fn same_piece(land: Parcel, same: Parcel, furrow: Furrow) {
  about is_one_piece(land, furrow), is_one_piece(same, furrow)
  claim if is_one_piece(land, furrow) and every wedge in same { land.has(wedge) } {
    is_one_piece(same, furrow)
  }
}

// Land that has both sides of the step, or neither, was already enclosed without it.
proof fn all_or_nothing(
  part: Parcel,
  parcel: Parcel,
  before: Furrow,
  after: Furrow,
  heading: Heading,
  left: Wedge,
  right: Wedge,
) {
  require is_step(parcel, before, after, heading, left, right)
  require is_enclosed(part, after) and part.has(left) == part.has(right)
  claim every wedge in parcel { part.has(wedge) == part.has(left) }

  a_step_closes_its_edges(before, after)
  prove not after.crosses(before.anchor, after.anchor)
  step_has_two_sides(after, before.anchor, heading, after.anchor)
  prove is_enclosed(part, before)
  unfold is_one_piece(parcel, before)
}

proof fn side_is_one_piece(
  side: Parcel,
  parcel: Parcel,
  before: Furrow,
  after: Furrow,
  heading: Heading,
  left: Wedge,
  right: Wedge,
) {
  require is_step(parcel, before, after, heading, left, right)
  require is_enclosed(side, after) and every wedge in side { parcel.has(wedge) }
  require not (side.has(left) and side.has(right))
  claim is_one_piece(side, after)

  unfold is_one_piece(side, after)
  prove every part: Parcel {
    if is_enclosed(part, after) {
      (every wedge in side { part.has(wedge) }) or every wedge in side { not part.has(wedge) }
    }
  } by {
    outside = parcel_of(side.keys().filter(wedge => not part.has(wedge)))
    inside = parcel_of(side.keys().filter(wedge => part.has(wedge)))
    prove every wedge: Wedge {
      outside.has(wedge) == (side.has(wedge) and not part.has(wedge))
    }

    prove every wedge: Wedge { inside.has(wedge) == (side.has(wedge) and part.has(wedge)) }
    prove is_enclosed(outside, after)
    prove is_enclosed(inside, after)
    if inside.has(left) or inside.has(right) {
      all_or_nothing(outside, parcel, before, after, heading, left, right)
    } else {
      all_or_nothing(inside, parcel, before, after, heading, left, right)
    }
  }
}

// A step to a new post in the open field leaves a way round that post.
proof fn way_round(
  part: Parcel,
  parcel: Parcel,
  before: Furrow,
  after: Furrow,
  heading: Heading,
  left: Wedge,
  right: Wedge,
) {
  require is_step(parcel, before, after, heading, left, right) and is_enclosed(part, after)
  require not before.meets(after.anchor)
  claim part.has(left) == part.has(right)
  claim every way: Heading {
    after.anchor.left_of(way) is some(wedge) and part.has(wedge) == part.has(left)
  }

  (from, to) = (before.anchor, after.anchor)
  back = Heading.all[(Int(heading) + 4) % 8]
  prove to.toward(back) == from
  prove every way: Heading {
    if way != back { has_both_or_neither(part, to, way) }
  } by {
    if to.toward(way) is some(next) { pass_unplowed(part, after, to, way, next) }
  }

  prove every way: Heading { has_right(part, to, way) == has_right(part, to, back) }

  if to.left_of(back) is some(one) and to.right_of(back) is some(other) {
    prove runs_between(from, to, one, other)
    edge_is_flanked(after, from, heading, to, one, other)
    prove part.has(one) == part.has(other)
  }
}

spec fn has_right(part: Parcel, post: Post, way: Heading) -> Bool {
  post.right_of(way) is some(wedge) and part.has(wedge)
}

spec fn has_both_or_neither(part: Parcel, post: Post, way: Heading) -> Bool {
  has_right(part, post, way) == has_right(part, post, Heading.all[(Int(way) + 7) % 8])
}

proof fn pass_unplowed(part: Parcel, furrow: Furrow, post: Post, way: Heading, next: Post) {
  require is_enclosed(part, furrow) and not post.is_on_hedge()
  require post.toward(way) == next and not furrow.has_line(post, next)
  claim has_both_or_neither(part, post, way)

  if post.left_of(way) is some(left) and post.right_of(way) is some(right) {
    open_across(furrow, post, next, left, right)
  }
}
