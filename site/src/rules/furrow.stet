// The line that the anchor has plowed.
import ./grid { Post }

pub type Furrow { pub readonly posts: List<Post> }
  claim not @posts.is_empty()
  // It's one unbroken line, made of single steps.
  claim every i in 1..@posts.size { @posts[i - 1].is_next_to(@posts[i]) }
  // It never retraces or crosses itself.
  claim every later in 1..@posts.size {
    every earlier in 1..later {
      not overlap(@posts[earlier - 1], @posts[earlier], @posts[later - 1], @posts[later])
    }
  }

// Whether the steps from a to b and from c to d have the same midpoint. They do if they're the
// same line, in either direction, or the two diagonals of one square.
fn overlap(a: Post, b: Post, c: Post, d: Post) -> Bool {
  a.x + b.x == c.x + d.x and a.y + b.y == c.y + d.y
}

pub fn Furrow.new(start: Post) -> Furrow { Furrow { posts: [start] } }

pub fn Furrow.tip(self) -> Post { @posts[@posts.size - 1] }

pub fn Furrow.steps(self) -> Size { @posts.size - 1 }

// Whether the anchor has gone straight between these two posts, in either direction.
pub spec fn Furrow.has_line(self, a: Post, b: Post) -> Bool {
  any i in 1..@posts.size {
    (@posts[i - 1] == a and @posts[i] == b) or (@posts[i - 1] == b and @posts[i] == a)
  }
}

pub fn Furrow.joins(self, a: Post, b: Post) -> Bool {
  claim result == @has_line(a, b)

  for i in 1..@posts.size {
    (from, to) = (@posts[i - 1], @posts[i])
    if (from == a and to == b) or (from == b and to == a) { return true }
  }

  false
}

// The line between these posts is a diagonal, and the anchor has gone along its square's other one.
pub spec fn Furrow.crosses(self, a: Post, b: Post) -> Bool {
  a.x != b.x and a.y != b.y and @has_line(Post { x: a.x, y: b.y }, Post { x: b.x, y: a.y })
}

// The post is on the hedge, or the anchor has already been there.
pub spec fn Furrow.meets(self, post: Post) -> Bool { post.is_on_hedge() or @posts.has(post) }

pub fn Furrow.can_reach(self, post: Post) -> Bool {
  claim result
    == (@tip().is_next_to(post)
      and every i in 1..@posts.size { not overlap(@posts[i - 1], @posts[i], @tip(), post) })
  claim result
    == (@tip().is_next_to(post) and not @has_line(@tip(), post) and not @crosses(@tip(), post))

  for i in 1..@posts.size {
    if overlap(@posts[i - 1], @posts[i], @tip(), post) { return false }
  }

  @tip().is_next_to(post)
}

pub fn Furrow.extend(edit self, post: Post) {
  proved require @can_reach(post)
  claim @posts == old @posts + [post]

  @posts.push(post)
}

// This is the brief's rule in its own words, with no midpoints in it.
pub proof fn never_retraces(furrow: Furrow) {
  spec posts = furrow.posts
  claim every later in 1..posts.size {
    every earlier in 1..later {
      (posts[earlier - 1], posts[earlier]) != (posts[later - 1], posts[later])
        and (posts[earlier - 1], posts[earlier]) != (posts[later], posts[later - 1])
    }
  }
}

// No two steps have the same midpoint, and the field has 15 by 13 of those. So every game ends.
pub proof fn has_an_end(furrow: Furrow) {
  spec posts = furrow.posts
  claim furrow.steps() <= 15 * 13

  pigeonhole_in_range(
    range_list(1, posts.size),
    i => if 1 <= i < posts.size {
      15 * (posts[i - 1].y + posts[i].y) + posts[i - 1].x + posts[i].x
    } else {
      0
    },
    0,
    15 * 13,
  )
}
