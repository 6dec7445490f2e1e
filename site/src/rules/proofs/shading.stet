// A step that meets the hedge or the furrow has land on its left that can't be reached from its
// right.
//
// Such a step completes a line from hedge to hedge, or a loop. Shade each wedge that has an odd
// number of that line's steps due north of it. The shade then changes across the line, and nowhere
// else.
part of parcel

spec fn is_north_of(a: Post, b: Post, wedge: Wedge) -> Bool {
  is_falling = (a.x < b.x) == (a.y < b.y)
  is_in_square = a.y + b.y == 2 * wedge.row + 1
  a.x + b.x == 2 * wedge.column + 1
    and (a.y + b.y <= 2 * wedge.row
      or (is_in_square
        and (wedge.side == :south or wedge.side == if is_falling { :west } else { :east })))
}

// This counts the steps from one post of the list to a later one.
spec fn is_shaded(posts: [Post], first: Int, last: Int, wedge: Wedge) -> Bool {
  require 0 <= first <= last < posts.size
  decreases last

  if last == first { return false }
  is_shaded(posts, first, last - 1, wedge) != is_north_of(posts[last - 1], posts[last], wedge)
}

// The wedges are in different columns, and the post is north of them, on the line between those.
spec fn is_on_seam(post: Post, one: Wedge, other: Wedge) -> Bool {
  one.column != other.column and post.x == max(one.column, other.column) and post.y <= one.row
}

proof fn shade_of_step(a: Post, b: Post, one: Wedge, other: Wedge) {
  require a.is_next_to(b) and adjoin(one, other)
  claim (is_north_of(a, b, one) != is_north_of(a, b, other))
    == (runs_between(a, b, one, other) != (is_on_seam(a, one, other) != is_on_seam(b, one, other)))
}

proof fn shade_of_line(furrow: Furrow, first: Int, last: Int, one: Wedge, other: Wedge) {
  spec posts = furrow.posts

  require 0 <= first <= last < posts.size and adjoin(one, other)
  require every i in 1..=last { not runs_between(posts[i - 1], posts[i], one, other) }
  decreases last

  claim (is_shaded(posts, first, last, one) != is_shaded(posts, first, last, other))
    == (is_on_seam(posts[first], one, other) != is_on_seam(posts[last], one, other))

  if last > first {
    shade_of_line(furrow, first, last - 1, one, other)
    shade_of_step(posts[last - 1], posts[last], one, other)
  }
}

// A line that ends on the north hedge is carried on eastward along it.
spec fn is_beyond(end: Post, wedge: Wedge) -> Bool { end.y == 0 and end.x <= wedge.column }

spec fn shade(furrow: Furrow, first: Int, wedge: Wedge) -> Bool {
  opaque

  require 0 <= first < furrow.posts.size

  is_shaded(furrow.posts, first, furrow.posts.size - 1, wedge)
    != (is_beyond(furrow.posts[first], wedge) != is_beyond(furrow.tip(), wedge))
}

// From this post on, the furrow is a loop, or goes from hedge to hedge.
spec fn is_closed_from(furrow: Furrow, first: Int) -> Bool {
  0 <= first < furrow.posts.size - 1
    and (furrow.posts[first] == furrow.tip()
      or (furrow.posts[first].is_on_hedge() and furrow.tip().is_on_hedge()))
}

proof fn shade_across(furrow: Furrow, first: Int, one: Wedge, other: Wedge) {
  spec posts = furrow.posts
  spec last = furrow.posts.size - 1

  require is_closed_from(furrow, first) and adjoin(one, other)
  require every i in 1..last { not runs_between(posts[i - 1], posts[i], one, other) }

  claim (shade(furrow, first, one) != shade(furrow, first, other))
    == runs_between(posts[last - 1], posts[last], one, other)

  shade_of_line(furrow, first, last - 1, one, other)
  shade_of_step(posts[last - 1], posts[last], one, other)

  // A loop's two ends cancel out, and so does carrying a line on along the hedge at each end.
  hedge_seam(posts[first], one, other)
  hedge_seam(posts[last], one, other)
}

proof fn hedge_seam(post: Post, one: Wedge, other: Wedge) {
  require adjoin(one, other)
  claim if post.is_on_hedge() {
    is_on_seam(post, one, other) == (is_beyond(post, one) != is_beyond(post, other))
  }
}

proof fn no_step_between(furrow: Furrow, one: Wedge, other: Wedge) {
  require is_open(one, other, furrow)
  claim adjoin(one, other) and every i in 1..furrow.posts.size {
    not runs_between(furrow.posts[i - 1], furrow.posts[i], one, other)
  }
}

proof fn closing_step_parts(
  first: Int,
  parcel: Parcel,
  before: Furrow,
  after: Furrow,
  heading: Heading,
  left: Wedge,
  right: Wedge,
) {
  require is_step(parcel, before, after, heading, left, right) and is_closed_from(after, first)
  claim not is_joined(left, parcel, parcel, after)

  step_has_two_sides(before, before.tip(), heading, after.tip())
  open_across(before, before.tip(), after.tip(), left, right)
  no_step_between(before, left, right)
  shade_across(after, first, left, right)
  prove shade(after, first, left) != shade(after, first, right)

  prove every one: Wedge, other: Wedge {
    if is_open(one, other, after) { shade(after, first, one) == shade(after, first, other) }
  } by {
    no_step_between(after, one, other)
    shade_across(after, first, one, other)
  }

  part = parcel_of(
    parcel.keys().filter(wedge => shade(after, first, wedge) == shade(after, first, left))
  )
  prove every wedge: Wedge {
    part.has(wedge)
      == (parcel.has(wedge) and shade(after, first, wedge) == shade(after, first, left))
  }

  prove part.has(left) and not part.has(right)
  prove is_fenced(part, parcel, after)
}
