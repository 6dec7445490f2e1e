// Why the eight nearest posts are enough for a lift. If none of them has a step through the half
// that's kept, that half is a triangle within one square.
part of movement

spec fn share_square(one: Wedge, other: Wedge) -> Bool {
  one.column == other.column and one.row == other.row
}

pub proof fn step_ends_beside(from: Post, heading: Heading, to: Post, wedge: Wedge) {
  require from.toward(heading) == to
  require from.left_of(heading) == wedge or from.right_of(heading) == wedge
  claim is_corner_of_square(to, wedge)
}

// The furrow runs along a diagonal of the wedge's square.
spec fn is_split(wedge: Wedge, furrow: Furrow) -> Bool {
  (x, y) = (wedge.column, wedge.row)
  furrow.has_line(Post { x, y }, Post { x: x + 1, y: y + 1 })
    or furrow.has_line(Post { x, y: y + 1 }, Post { x: x + 1, y })
}

spec fn has_no_move(land: Parcel, furrow: Furrow) -> Bool {
  not has_step(land, furrow, furrow.anchor)
    and every heading: Heading { not may_lift(land, furrow, heading) }
}

// A line through the land can't be open if the anchor is at its end, or could be lifted there.
proof fn line_is_shut(
  land: Parcel,
  furrow: Furrow,
  from: Post,
  to: Post,
  one: Wedge,
  other: Wedge,
) {
  require has_no_move(land, furrow) and furrow.meets(from)
  require from == furrow.anchor or furrow.anchor.is_next_to(from)
  require land.has(one) and land.has(other) and runs_between(from, to, one, other)
  claim furrow.has_line(from, to) or furrow.crosses(from, to)

  grid.headings_go_all_round(furrow.anchor, from)
  grid.headings_go_all_round(from, to)
  prove not has_step(land, furrow, from)
  if Heading.all.first_where(it => from.toward(it) == to) is some(heading) {
    unfold may_step(land, furrow, from, heading)
    prove not may_step(land, furrow, from, heading)
  }
}

// Otherwise the whole square would be in the land, and the anchor could step across it.
proof fn square_is_split(land: Parcel, furrow: Furrow, wedge: Wedge) {
  require has_no_move(land, furrow) and is_enclosed(land, furrow)
  require land.has(wedge) and is_corner_of_square(furrow.anchor, wedge)
  claim is_split(wedge, furrow)

  if is_split(wedge, furrow) { return }
  whole_square(land, furrow, wedge)
  from = furrow.anchor
  to = Post { x: 2 * wedge.column + 1 - from.x, y: 2 * wedge.row + 1 - from.y }
  side: Side = if from.x - wedge.column == from.y - wedge.row { :west } else { :east }
  line_is_shut(land, furrow, from, to, Wedge { ..wedge, side: :north }, Wedge { ..wedge, side })
}

proof fn whole_square(land: Parcel, furrow: Furrow, wedge: Wedge) {
  spec (north, east) = (Wedge { ..wedge, side: :north }, Wedge { ..wedge, side: :east })
  spec (south, west) = (Wedge { ..wedge, side: :south }, Wedge { ..wedge, side: :west })

  require is_enclosed(land, furrow) and land.has(wedge) and not is_split(wedge, furrow)

  claim land.has(north) and land.has(east) and land.has(south) and land.has(west)

  parcel.open_across(furrow, north.corner(0), north.corner(2), north, west)
  parcel.open_across(furrow, north.corner(0), north.corner(2), east, south)
  parcel.open_across(furrow, north.corner(1), north.corner(3), north, east)
}

// One end of the wedge's outer edge is on the square's diagonal, so the anchor could be lifted
// there.
proof fn no_way_out(land: Parcel, furrow: Furrow, wedge: Wedge, other: Wedge) {
  require has_no_move(land, furrow) and is_enclosed(land, furrow)
  require land.has(wedge) and is_corner_of_square(furrow.anchor, wedge)
  require parcel.is_open(wedge, other, furrow)
  claim share_square(wedge, other)

  if share_square(wedge, other) { return }
  (a, b) = (wedge.corner(0), wedge.corner(1))
  square_is_split(land, furrow, wedge)
  if furrow.meets(a) {
    line_is_shut(land, furrow, a, b, wedge, other)
  } else {
    line_is_shut(land, furrow, b, a, wedge, other)
  }
}

proof fn land_is_in_one_square(land: Parcel, furrow: Furrow, wedge: Wedge) {
  require has_no_move(land, furrow) and is_enclosed(land, furrow) and is_one_piece(land, furrow)
  require land.has(wedge) and is_corner_of_square(furrow.anchor, wedge)
  claim every it in land { share_square(wedge, it) }

  part = parcel.parcel_of(land.keys().filter(it => share_square(wedge, it)))
  prove every it: Wedge { part.has(it) == (land.has(it) and share_square(wedge, it)) }
  prove every one: Wedge, other: Wedge {
    if part.has(one) and parcel.is_open(one, other, furrow) { part.has(other) }
  } by {
    no_way_out(land, furrow, one, other)
  }

  prove is_enclosed(part, furrow)
}

// A step within a square is a diagonal, which would retrace or cross the one that's there.
proof fn no_step_in_triangle(
  land: Parcel,
  furrow: Furrow,
  wedge: Wedge,
  from: Post,
  heading: Heading,
) {
  require is_split(wedge, furrow) and every it in land { share_square(wedge, it) }
  claim not may_step(land, furrow, from, heading)
}

pub proof fn stuck_land_is_spent(land: Parcel, furrow: Furrow) {
  require has_no_move(land, furrow) and is_enclosed(land, furrow) and is_one_piece(land, furrow)
  require is_beside(land, furrow.anchor)
  claim every one in land {
    every other in land { share_square(one, other) }
  }

  claim every from: Post, heading: Heading { not may_step(land, furrow, from, heading) }

  if land.keys().first_where(it => is_corner_of_square(furrow.anchor, it)) is some(wedge) {
    square_is_split(land, furrow, wedge)
    land_is_in_one_square(land, furrow, wedge)
    prove every from: Post, heading: Heading { not may_step(land, furrow, from, heading) } by {
      no_step_in_triangle(land, furrow, wedge, from, heading)
    }
  }
}

pub proof fn one_sheaf_to_a_square(land: Parcel, sown: [Sheaf], sheaves: [Sheaf]) {
  require every one in land {
    every other in land { share_square(one, other) }
  }

  require sheaves == sheaves_in(land, sown)
  claim if sown.all_distinct(it => (it.wedge.column, it.wedge.row)) { sheaves.size <= 1 }

  if sown.all_distinct(it => (it.wedge.column, it.wedge.row)) and sheaves.size > 1 {
    prove sheaves.all_distinct(it => (it.wedge.column, it.wedge.row))
    prove share_square(sheaves[0].wedge, sheaves[1].wedge)
  }
}
