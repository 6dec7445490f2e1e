import ../rules/grid { whole_field }

expect post_point(Post { x: 7, y: 6 }) == point(750.0, 804.0)
expect wedge_under(point(60.0, 350.0)) == Wedge { column: 0, row: 1, side: :west }
expect wedge_under(point(49.0, 350.0)) is none
expect wedge_under(point(400.0, 200.0)) is none

test "pointing at the middle of a wedge finds that wedge" {
  for wedge in whole_field() { expect wedge_under(wedge_center(wedge)) == wedge }
}
