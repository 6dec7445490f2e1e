import ../rules/samples {
  before_corner_cut, before_west_cut, corner_cut, lifted_east, on_field_1, on_small_crop,
  stuck_in_west,
}
import ./layout { point }

fn half_sizes(marks: Marks) -> List<(Half, Int)> {
  marks.halves.map(((half, shape)) => (half, Int(shape.triangles.size)))
}

test "a step that would complete a cut shows its halves, and another step doesn't" {
  game = on_small_crop(before_corner_cut)
  expect half_sizes(marks_for(game, :steer(:north))) == [(:left, 16), (:right, 152)]
  plain = marks_for(game, :steer(:east))
  expect plain.halves.is_empty() and plain.aim == [point(250.0, 304.0), point(350.0, 304.0)]
}

test "thinking of keeping one half shows the other as a harvest" {
  marks = marks_for(on_small_crop(corner_cut), :keep(:right))
  expect half_sizes(marks) == [(:right, 152)]
  expect marks.ghost.map(patch => patch.harvest.land.size) == 16
}

fn described(courses: [Course]) -> List<Text> {
  courses.map(it => "{it.farmer.label} {it.leg.from.x},{it.leg.from.y} {it.leg.to.x},{it.leg.to.y}")
}

test "thinking of a lift shows it, and the steps that the rival would have" {
  marks = marks_for(on_field_1(stuck_in_west), :lift(:east))
  expect marks.aim.is_empty() and described(marks.lifts) == ["Poppy 0,2 1,2"]
  expect described(marks.replies) == ["2,1", "2,2", "2,3", "1,3"].map(to => "Cornflower 1,2 {to}")
}

test "a line of play is dotted from the anchor on, through its cuts" {
  game = on_small_crop(before_corner_cut)
  marks = marks_for_line(game, [:steer(:north), :keep(:right), :steer(:south_east)])
  expect described(marks.forecast) == ["Poppy 2,1 2,0", "Cornflower 2,0 3,1"]
}

test "a lift in a line of play is the cutter's, and is neither dotted nor numbered" {
  marks = marks_for_line(
    on_field_1(before_west_cut),
    lifted_east[before_west_cut.size..] + [Move.steer(:south)],
  )
  expect described(marks.forecast) == ["Poppy 1,1 0,2", "Cornflower 1,2 1,3"]
  expect described(marks.lifts) == ["Poppy 0,2 1,2"] and marks.aim.is_empty()
}

test "pointing at the lift that a hint advises still shows the rival's steps" {
  (game, line) = (on_field_1(stuck_in_west), [Move.lift(:east), :steer(:south)])
  expect marks_for_line(game, line).replies.is_empty()
  expect marks_for_line(game, line, is_pointed_at: true).replies.size == 4
}
