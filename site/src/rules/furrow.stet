// The lines that the anchor has plowed, and the post where it stands.
import ./grid { Post }

// What one step digs.
pub data Line { from: Post, to: Post }

// A lift digs nothing, so it only shows as a gap between the end of one line and what comes next.
pub type Furrow { pub readonly lines: List<Line>, pub readonly anchor: Post }
  claim every line in @lines { line.from.is_next_to(line.to) }
  // Each step starts from the hedge or the earlier furrow, and so will the next.
  claim every i, line in @lines { is_reached(line.from, @lines, i) }
  claim is_reached(@anchor, @lines, @lines.size)
  // It never retraces or crosses itself.
  claim every later in 0..@lines.size {
    every earlier in 0..later { not overlap(@lines[earlier], @lines[later]) }
  }

// The post is on the hedge, or one of the first `count` lines ends there.
pub spec fn is_reached(post: Post, lines: [Line], count: Int) -> Bool {
  post.is_on_hedge() or any i, line in lines { i < count and line.to == post }
}

// Whether two lines have the same midpoint. They do if they're the same line, in either direction,
// or the two diagonals of one square.
fn overlap(a: Line, b: Line) -> Bool {
  a.from.x + a.to.x == b.from.x + b.to.x and a.from.y + a.to.y == b.from.y + b.to.y
}

pub fn Furrow.new(start: Post) -> Furrow {
  proved require start.is_on_hedge()

  Furrow { lines: [], anchor: start }
}

pub fn Furrow.steps(self) -> Size { @lines.size }

// Where the step with this index began, or else where the next one will.
pub fn Furrow.start_of(self, step: Int) -> Post { @lines.get(step)?.from else @anchor }

// The anchor has never been lifted.
pub fn Furrow.is_unbroken(self) -> Bool {
  claim result == every i, line in @lines { line.to == @start_of(i + 1) }

  for i, line in @lines {
    if line.to != @start_of(i + 1) { return false }
  }

  true
}

// Whether the anchor has plowed straight between these two posts, in either direction.
pub spec fn Furrow.has_line(self, a: Post, b: Post) -> Bool {
  any line in @lines {
    (line.from == a and line.to == b) or (line.from == b and line.to == a)
  }
}

pub fn Furrow.joins(self, a: Post, b: Post) -> Bool {
  claim result == @has_line(a, b)

  @lines.any(line => (line.from == a and line.to == b) or (line.from == b and line.to == a))
}

// The line between these posts is a diagonal, and the anchor has gone along its square's other one.
pub spec fn Furrow.crosses(self, a: Post, b: Post) -> Bool {
  a.x != b.x and a.y != b.y and @has_line(Post { x: a.x, y: b.y }, Post { x: b.x, y: a.y })
}

// Whether the post is on the hedge or the furrow.
pub fn Furrow.meets(self, post: Post) -> Bool {
  claim result
    == (post.is_on_hedge() or any line in @lines { line.from == post or line.to == post })

  post.is_on_hedge() or @lines.any(line => line.to == post)
}

pub fn Furrow.can_plow(self, from: Post, to: Post) -> Bool {
  claim result
    == (from.is_next_to(to) and every line in @lines { not overlap(line, Line { from, to }) })
  claim result == (from.is_next_to(to) and not @has_line(from, to) and not @crosses(from, to))

  for line in @lines {
    if overlap(line, Line { from, to }) { return false }
  }

  from.is_next_to(to)
}

pub fn Furrow.extend(edit self, post: Post) {
  proved require @can_plow(@anchor, post)
  claim @lines == old @lines + [Line { from: old @anchor, to: post }] and @anchor == post

  @lines.push(Line { from: @anchor, to: post })
  @anchor = post
}

pub fn Furrow.lift_to(edit self, post: Post) {
  proved require @meets(post)
  claim identical(@lines, old @lines) and @anchor == post

  @anchor = post
}

// This is the brief's rule in its own words, with no midpoints in it.
pub proof fn never_retraces(furrow: Furrow) {
  claim every i, later in furrow.lines {
    every earlier in furrow.lines[..i] {
      earlier != later and earlier != Line { from: later.to, to: later.from }
    }
  }
}

// No two steps have the same midpoint, and the field has 15 by 13 of those. So every game ends.
pub proof fn has_an_end(furrow: Furrow) {
  claim furrow.steps() <= 15 * 13

  pigeonhole_in_range(
    furrow.lines,
    line => 15 * (line.from.y + line.to.y) + line.from.x + line.to.x,
    0,
    15 * 13,
  )
}
