// The way that the anchor goes, along the ground for a step and through the air for a lift.
import ../rules/furrow { Furrow }
import ../rules/grid { Post }
import ./layout { Point, point, post_point }

const lift_height = 45.0

// A lift due north or south swings downwind too, or it would look like a step.
const lift_drift = 30.0

pub data Leg { from: Post, to: Post, is_lift: Bool = false }

pub fn route_of(furrow: Furrow) -> List<Leg> {
  var route = List<Leg>()
  for i, line in furrow.lines {
    route.push(Leg { from: line.from, to: line.to })
    onward = furrow.start_of(i + 1)
    if onward != line.to { route.push(Leg { from: line.to, to: onward, is_lift: true }) }
  }

  route
}

// The point under the anchor, once it has gone this share of the way.
pub fn Leg.ground(self, share: F64) -> Point {
  post_point(@from).part_way_to(post_point(@to), share)
}

// This is 0 on the ground, and 1 at the top of a lift.
pub fn Leg.rise(self, share: F64) -> F64 {
  if @is_lift { 4.0 * share * (1.0 - share) } else { 0.0 }
}

pub fn Leg.at(self, share: F64) -> Point {
  drift = if @from.x == @to.x { lift_drift } else { 0.0 }
  @ground(share) + point(drift, -lift_height) * @rise(share)
}
