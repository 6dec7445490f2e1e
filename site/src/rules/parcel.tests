import ./furrow { furrow_through }
import ./grid { whole_field }

// The number of wedges on the left and on the right, if the furrow has cut the field.
fn sizes(points: [(Int, Int)], left: Wedge) -> (Int, Int)? {
  cut = try find_cut(whole_field(), furrow_through(points), left)
  (cut.left.size, cut.right.size)
}

test "a furrow across the field cuts it only at its last step" {
  across = List.filled_by(8, x => (x, 2))
  north = Wedge { column: 0, row: 1, side: :south }
  for length in 1..8 { expect sizes(across[..length], north) is none }
  expect sizes(across, north) == (56, 112)
}

test "one diagonal cuts off a corner" {
  expect sizes([(0, 1), (1, 0)], Wedge { column: 0, row: 0, side: :west }) == (2, 166)
}

test "a loop cuts out what's inside it, once it's closed" {
  lasso: List<(Int, Int)> = [(0, 3), (1, 3), (2, 2), (3, 3), (2, 4), (1, 3)]
  outside = Wedge { column: 1, row: 3, side: :south }
  expect sizes(lasso[..5], outside) is none
  expect sizes(lasso, outside) == (160, 8)
}
