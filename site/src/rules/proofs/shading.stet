// A step that meets the hedge or the furrow has land on its left that can't be reached from its
// right.
//
// The furrow leads back from each end of such a step to the hedge. Together with the step, those
// two ways make a line from hedge to hedge, or a loop. Shade each wedge that has an odd number of
// that line's steps due north of it. The shade then changes across the step, and across no open
// edge.
part of parcel

spec fn is_north_of(a: Post, b: Post, wedge: Wedge) -> Bool {
  is_falling = (a.x < b.x) == (a.y < b.y)
  is_in_square = a.y + b.y == 2 * wedge.row + 1
  a.x + b.x == 2 * wedge.column + 1
    and (a.y + b.y <= 2 * wedge.row
      or (is_in_square
        and (wedge.side == :south or wedge.side == if is_falling { :west } else { :east })))
}

// The wedges are in different columns, and the post is north of them, on the line between those.
spec fn is_on_seam(post: Post, one: Wedge, other: Wedge) -> Bool {
  one.column != other.column and post.x == max(one.column, other.column) and post.y <= one.row
}

proof fn shade_of_step(a: Post, b: Post, one: Wedge, other: Wedge) {
  require a.is_next_to(b) and adjoin(one, other)
  claim (is_north_of(a, b, one) != is_north_of(a, b, other))
    == (runs_between(a, b, one, other) != (is_on_seam(a, one, other) != is_on_seam(b, one, other)))
}

// A line that ends on the north hedge is carried on eastward along it.
spec fn is_beyond(end: Post, wedge: Wedge) -> Bool { end.y == 0 and end.x <= wedge.column }

// This counts the steps on the way back from a post to the hedge, along the first `count` lines.
spec fn is_shaded(lines: [Line], count: Int, post: Post, wedge: Wedge) -> Bool {
  require 0 <= count <= lines.size
  decreases count

  if count == 0 { return is_beyond(post, wedge) }
  last = lines[count - 1]
  if last.to != post { return is_shaded(lines, count - 1, post, wedge) }
  is_shaded(lines, count - 1, last.from, wedge) != is_north_of(last.from, last.to, wedge)
}

proof fn shade_of_way_back(furrow: Furrow, count: Int, post: Post, one: Wedge, other: Wedge) {
  spec lines = furrow.lines

  require 0 <= count <= lines.size and is_reached(post, lines, count) and adjoin(one, other)
  require every line in lines { not runs_between(line.from, line.to, one, other) }
  decreases count

  claim (is_shaded(lines, count, post, one) != is_shaded(lines, count, post, other))
    == is_on_seam(post, one, other)

  if count == 0 {
    // The way has come to the hedge, and carrying it on along that leaves no other seam.
    hedge_seam(post, one, other)
  } else if lines[count - 1].to == post {
    shade_of_way_back(furrow, count - 1, lines[count - 1].from, one, other)
    shade_of_step(lines[count - 1].from, post, one, other)
  } else {
    shade_of_way_back(furrow, count - 1, post, one, other)
  }
}

// This is for a step from the anchor's post to `to`.
spec fn shade(furrow: Furrow, to: Post, wedge: Wedge) -> Bool {
  opaque

  (lines, from) = (furrow.lines, furrow.anchor)
  is_north_of(from, to, wedge)
    != (is_shaded(lines, lines.size, from, wedge) != is_shaded(lines, lines.size, to, wedge))
}

proof fn shade_across(furrow: Furrow, to: Post, one: Wedge, other: Wedge) {
  spec from = furrow.anchor

  require from.is_next_to(to) and furrow.meets(to) and is_open(one, other, furrow)

  claim (shade(furrow, to, one) != shade(furrow, to, other)) == runs_between(from, to, one, other)

  no_step_between(furrow, one, other)
  shade_of_step(from, to, one, other)

  // The step leaves a seam south of each of its ends, and that end's way back cancels it.
  shade_of_way_back(furrow, furrow.lines.size, from, one, other)
  shade_of_way_back(furrow, furrow.lines.size, to, one, other)
}

proof fn hedge_seam(post: Post, one: Wedge, other: Wedge) {
  require adjoin(one, other)
  claim if post.is_on_hedge() {
    is_on_seam(post, one, other) == (is_beyond(post, one) != is_beyond(post, other))
  }
}

proof fn no_step_between(furrow: Furrow, one: Wedge, other: Wedge) {
  require is_open(one, other, furrow)
  claim adjoin(one, other)
    and every line in furrow.lines { not runs_between(line.from, line.to, one, other) }
}

proof fn closing_step_parts(
  parcel: Parcel,
  before: Furrow,
  after: Furrow,
  heading: Heading,
  left: Wedge,
  right: Wedge,
) {
  require is_step(parcel, before, after, heading, left, right) and before.meets(after.anchor)
  claim not is_joined(left, parcel, parcel, after)

  to = after.anchor
  step_has_two_sides(before, before.anchor, heading, to)
  open_across(before, before.anchor, to, left, right)
  shade_across(before, to, left, right)
  prove shade(before, to, left) != shade(before, to, right)

  a_step_closes_its_edges(before, after)
  prove every one: Wedge, other: Wedge {
    if is_open(one, other, after) { shade(before, to, one) == shade(before, to, other) }
  } by {
    shade_across(before, to, one, other)
  }

  part =
    parcel_of(parcel.keys().filter(wedge => shade(before, to, wedge) == shade(before, to, left)))
  prove every wedge: Wedge {
    part.has(wedge) == (parcel.has(wedge) and shade(before, to, wedge) == shade(before, to, left))
  }

  prove part.has(left) and not part.has(right)
  prove is_fenced(part, parcel, after)
}
