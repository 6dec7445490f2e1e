import ../rules/grid { whole_field }
import ../rules/samples { each_kind, last_of, random_game }
import ../rules/sowing { FieldNumber }
import ./layout { wedge_under }

test "the whole field's outline is the hedge" {
  shape = shape_of(whole_field(), [])
  expect shape.edges.size == 26
  expect (shape.top_left, shape.bottom_right) == (point(50.0, 204.0), point(750.0, 804.0))
}

test "half a square has two sides and the two halves of a diagonal" {
  land =
    Set.of([Wedge { column: 0, row: 0, side: :north }, Wedge { column: 0, row: 0, side: :west }])
  expect shape_of(land, []).edges.map(it => (it[1] - it[0]).length().round()).sorted()
    == [71.0, 71.0, 100.0, 100.0]
}

test "a label is on its own land, and on no sheaf" (number: FieldNumber, seed: u32) {
  game = last_of(random_game(number, seed, each_kind()))
  for harvest in game.harvests {
    wedge = wedge_under(shape_of(harvest.land, game.sown).label) else panic("it's off the field")
    expect harvest.land.has(wedge) and not game.sown.any(sheaf => sheaf.wedge == wedge)
  }
}
