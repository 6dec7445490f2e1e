pub fn furrow_through(points: [(Int, Int)]) -> Furrow {
  posts = points.map(((x, y)) => Post { x, y })
  if not posts[0].is_on_hedge() { panic("a furrow starts at the hedge") }
  var furrow = Furrow(posts[0])
  for post in posts[1..] {
    if not furrow.can_plow(furrow.anchor, post) { panic("the furrow can't go there") }
    furrow.extend(post)
  }

  furrow
}

test "the anchor can't go back, cross a diagonal, jump or stay where it is" {
  furrow = furrow_through([(0, 3), (1, 2), (1, 3)])
  expect not furrow.can_plow(furrow.anchor, Post { x: 1, y: 2 })
  expect not furrow.can_plow(furrow.anchor, Post { x: 0, y: 2 })
  expect not furrow.can_plow(furrow.anchor, Post { x: 3, y: 3 })
  expect not furrow.can_plow(furrow.anchor, Post { x: 1, y: 3 })
}

test "it may come back to a post by a new line" {
  furrow = furrow_through([(0, 3), (1, 2), (1, 3)])
  expect furrow.can_plow(furrow.anchor, Post { x: 0, y: 3 })
  expect furrow.joins(Post { x: 1, y: 2 }, Post { x: 0, y: 3 })
  expect not furrow.joins(Post { x: 1, y: 3 }, Post { x: 0, y: 3 })
}

test "a lift digs nothing, and what was dug before it still can't be retraced or crossed" {
  var furrow = furrow_through([(0, 3), (1, 2), (1, 1), (0, 2)])
  (from, landing) = (furrow.anchor, Post { x: 0, y: 1 })
  furrow.lift_to(landing)
  expect furrow.anchor == landing and furrow.steps() == 3 and not furrow.joins(from, landing)
  expect furrow.can_plow(landing, Post { x: 1, y: 1 })
  expect not furrow.can_plow(landing, Post { x: 1, y: 2 })
  expect not furrow.can_plow(Post { x: 0, y: 3 }, Post { x: 1, y: 2 })
}
