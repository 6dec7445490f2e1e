import ../rules/samples { on_field_1, on_small_crop, stuck_in_corner, stuck_in_west }
import ./layout { post_point }

test "the anchor is dragged to its new post, and stops there" {
  game = on_small_crop([:steer(:east)])
  var motion = settled(on_small_crop([]))
  motion.advance(game, 0.5 / steps_a_second)
  expect motion.anchor(game) == point(100.0, 504.0)
  motion.advance(game, 10.0)
  expect motion.trail(game) == [[point(50.0, 504.0), point(150.0, 504.0)]]
}

test "a lift raises the anchor, swings it across and sets it down, and plows nothing" {
  stuck = on_field_1(stuck_in_west)
  for lift in stuck.legal_moves() {
    game = stuck.after(lift)
    (from, to) = (post_point(stuck.furrow.anchor), post_point(game.furrow.anchor))
    var motion = settled(stuck)
    plowed = motion.trail(stuck)
    motion.advance(game, 0.5 / lifts_a_second)
    expect motion.anchor(game).y == (from.y + to.y) / 2.0 - 45.0 and motion.trail(game) == plowed
    motion.advance(game, 10.0)
    expect motion.anchor(game) == to and motion.trail(game) == plowed

    onward = game.after(:steer(:east))
    expect settled(onward).trail(onward) == plowed + [[to, to + point(100.0, 0.0)]]
  }
}

test "a game that's taken back leaves nothing of itself in the picture" {
  finished = on_small_crop(stuck_in_corner)
  var motion = settled(finished)
  expect motion.ages.size == 2 and motion.hoisted == 1.0
  motion.advance(on_small_crop([]), 0.01)
  expect motion.traveled == 0.0 and motion.ages.is_empty() and motion.hoisted == 0.0
}
