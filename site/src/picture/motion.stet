// The game changes in jumps, and the picture follows it smoothly. Nothing waits for the picture, so
// a quick player or an undo can never leave it in the middle of something.
import ../rules/game { Game, gate }
import ./layout { Point, point, width }
import ./route { Leg, route_of }

const steps_a_second = 2.8
const lifts_a_second = 1.4
const cruising_height = 62.0

// The airship stays between the barns.
const ship_margin = 215.0

pub data Motion {
  seconds: F64 = 0.0,
  // How many of the anchor's steps and lifts are drawn, including a part of the last.
  traveled: F64 = 0.0,
  ship_x: F64 = -120.0,
  // The seconds since each harvest.
  ages: List<F64> = [],
  dusk: F64 = 0.0,
  // This goes from 0 to 1 as the airship winds in its anchor after the game.
  hoisted: F64 = 0.0,
}

// The picture with everything already where it's going.
pub fn settled(game: Game) -> Motion {
  var motion = Motion {}
  motion.advance(game, 3600.0)
  Motion { ..motion, seconds: 0.0 }
}

pub fn Motion.advance(edit self, game: Game, seconds: F64) {
  @seconds += seconds
  legs = F64(route_of(game.furrow).size)
  speed = if @leg(game).0.is_lift { lifts_a_second } else { steps_a_second }
  @traveled = min(legs, @traveled + seconds * speed * max(1.0, legs - @traveled))
  @ages = List.filled_by(game.harvests.size, i => (@ages.get(i) else 0.0) + seconds)

  is_over = game.phase is :over
  @hoisted = if is_over { min(1.0, @hoisted + seconds / 2.5) } else { 0.0 }
  downwind = (@anchor(game).x + 110.0).clamp(ship_margin, width - ship_margin)
  @ship_x = eased(@ship_x, if is_over { width / 2.0 } else { downwind }, seconds)
  @dusk = eased(@dusk, 1.0 - F64(game.standing().size) / F64(max(game.sown.size, 1)), seconds)
}

fn eased(value: F64, target: F64, seconds: F64) -> F64 {
  target + (value - target) * (-1.2 * seconds).exp()
}

// The ends of each step of the furrow, as far as it's drawn.
pub fn Motion.trail(self, game: Game) -> List<[Point; 2]> {
  var trail = List<[Point; 2]>()
  for i, leg in route_of(game.furrow) {
    share = min(1.0, @traveled - F64(i))
    if share > 0.0 and not leg.is_lift { trail.push([leg.ground(0.0), leg.ground(share)]) }
  }

  trail
}

// The leg that the anchor is on, and the share of it that's done.
pub fn Motion.leg(self, game: Game) -> (Leg, F64) {
  route = route_of(game.furrow)
  if route.is_empty() { return (Leg { from: gate, to: gate }, 0.0) }
  index = @traveled.floor().to_int_clamped(0, route.size - 1)
  (route[index], @traveled - F64(index))
}

pub fn Motion.anchor(self, game: Game) -> Point {
  (leg, share) = @leg(game)
  leg.at(share)
}

pub fn Motion.ship(self) -> Point {
  point(@ship_x, cruising_height + 4.0 * (@seconds * 0.9).sin())
}
