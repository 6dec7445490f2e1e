import ../rules/game { small_crop, steered }

test "the anchor is dragged to its new post, and stops there" {
  game = steered(small_crop(), [:east])
  var motion = settled(Game(small_crop(), :sudden_stop))
  motion.advance(game, 0.5 / steps_a_second)
  expect motion.anchor(game) == point(100.0, 504.0)
  motion.advance(game, 10.0)
  expect motion.trail(game) == [[point(50.0, 504.0), point(150.0, 504.0)]]
}

test "a game that's taken back leaves nothing of itself in the picture" {
  finished = steered(small_crop(), [:north_east, :north_east, :north_east]).after(:keep(:left))
  var motion = settled(finished)
  expect motion.ages.size == 2 and motion.hoisted == 1.0
  motion.advance(Game(small_crop(), :sudden_stop), 0.01)
  expect motion.plowed == 0.0 and motion.ages.is_empty() and motion.hoisted == 0.0
}
