expect whole_field().size == 168
expect Post { x: 0, y: 3 }.toward(:north_east) == Post { x: 1, y: 2 }
expect Post { x: 0, y: 3 }.toward(:west) is none
expect Post { x: 0, y: 3 }.left_of(:north) is none

// Six times the wedge's center of gravity, which makes it whole.
fn center(wedge: Wedge) -> (Int, Int) {
  (6 * wedge.column + 3 + 2 * wedge.side.dx, 6 * wedge.row + 3 + 2 * wedge.side.dy)
}

// This is positive for a wedge on the right of the line, since y grows southward.
fn handedness(from: Post, to: Post, wedge: Wedge) -> Int {
  (x, y) = center(wedge)
  (to.x - from.x) * (y - 6 * from.y) - (to.y - from.y) * (x - 6 * from.x)
}

test "every border has its two wedges on opposite sides, and is the same from both" {
  for wedge in whole_field() {
    for border in wedge.borders() {
      (from, to) = (border.from, border.to)
      expect handedness(from, to, wedge) * handedness(from, to, border.beyond) < 0
      expect border.beyond.borders()
        .any(back => back.beyond == wedge and [(from, to), (to, from)].has((back.from, back.to)))
    }
  }
}

test "a step parts the wedges on its left and its right" {
  from = Post { x: each(0..=7), y: each(0..=6) }
  heading = Heading.all[each(0..8)]
  left = from.left_of(heading) else return
  right = from.right_of(heading) else return
  to = from.toward(heading) else panic("a step with land on both sides ends in the field")
  expect handedness(from, to, left) < 0 and handedness(from, to, right) > 0
  expect left.borders().any(
    border => border.beyond == right and [(from, to), (to, from)].has((border.from, border.to))
  )
}
