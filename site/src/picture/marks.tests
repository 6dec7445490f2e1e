import ../rules/game { on_field_1, small_crop, steered, stuck_moves }
import ./layout { point }

fn half_sizes(marks: Marks) -> List<(Half, Int)> {
  marks.halves.map(((half, shape)) => (half, Int(shape.triangles.size)))
}

test "a step that would complete a cut shows its halves, and another step doesn't" {
  game = steered(small_crop(), [:north_east, :north_east])
  expect half_sizes(marks_for(game, :steer(:north))) == [(:left, 16), (:right, 152)]
  plain = marks_for(game, :steer(:east))
  expect plain.halves.is_empty() and plain.aim == [[point(250.0, 304.0), point(350.0, 304.0)]]
}

test "thinking of keeping one half shows the other as a harvest" {
  marks = marks_for(steered(small_crop(), [:north_east, :north_east, :north]), :keep(:right))
  expect half_sizes(marks) == [(:right, 152)]
  expect marks.ghost.map(patch => patch.harvest.land.size) == 16
}

fn described(courses: [Course]) -> List<Text> {
  courses.map(it => "{it.farmer.label} {it.leg.from.x},{it.leg.from.y} {it.leg.to.x},{it.leg.to.y}")
}

test "thinking of a lift shows it, and the steps that the rival would have" {
  marks = marks_for(on_field_1(stuck_moves), :lift(:east))
  expect marks.aim.is_empty() and described(marks.lifts) == ["Poppy 0,2 1,2"]
  expect described(marks.replies) == ["2,1", "2,2", "2,3", "1,3"].map(to => "Cornflower 1,2 {to}")
}

test "a line of play is dotted from the anchor on, through its cuts" {
  game = steered(small_crop(), [:north_east, :north_east])
  marks = marks_for_line(game, [:steer(:north), :keep(:right), :steer(:south_east)])
  expect marks.aim
    == [[point(250.0, 304.0), point(250.0, 204.0)], [point(250.0, 204.0), point(350.0, 304.0)]]
}
