// The game changes in jumps, and the picture follows it smoothly. Nothing waits for the picture, so
// a quick player or an undo can never leave it in the middle of something.
import ../rules/game { Game, gate }
import ./layout { Point, point, post_point, width }

const steps_a_second = 2.8
const cruising_height = 62.0

// The airship stays between the barns.
const ship_margin = 215.0

pub data Motion {
  seconds: F64 = 0.0,
  // How many of the furrow's steps are drawn, including a part of the last.
  plowed: F64 = 0.0,
  ship_x: F64 = -120.0,
  // The seconds since each harvest.
  ages: List<F64> = [],
  dusk: F64 = 0.0,
  // This goes from 0 to 1 as the airship winds in its anchor after the game.
  hoisted: F64 = 0.0,
}

// The picture with everything already where it's going.
pub fn settled(game: Game) -> Motion {
  var motion = Motion {}
  motion.advance(game, 3600.0)
  Motion { ..motion, seconds: 0.0 }
}

pub fn Motion.advance(edit self, game: Game, seconds: F64) {
  @seconds += seconds
  steps = F64(game.furrow.steps())
  @plowed = min(steps, @plowed + seconds * steps_a_second * max(1.0, steps - @plowed))
  @ages = List.filled_by(game.harvests.size, i => (@ages.get(i) else 0.0) + seconds)

  is_over = game.phase is :over
  @hoisted = if is_over { min(1.0, @hoisted + seconds / 2.5) } else { 0.0 }
  downwind = (@anchor(game).x + 110.0).clamp(ship_margin, width - ship_margin)
  @ship_x = eased(@ship_x, if is_over { width / 2.0 } else { downwind }, seconds)
  @dusk = eased(@dusk, 1.0 - F64(game.standing().size) / F64(max(game.sown.size, 1)), seconds)
}

fn eased(value: F64, target: F64, seconds: F64) -> F64 {
  target + (value - target) * (-1.2 * seconds).exp()
}

// The ends of each step of the furrow, as far as it's drawn.
pub fn Motion.trail(self, game: Game) -> List<[Point; 2]> {
  var trail = List<[Point; 2]>()
  for i, line in game.furrow.lines {
    share = min(1.0, @plowed - F64(i))
    from = post_point(line.from)
    if share > 0.0 {
      trail.push([from, from.part_way_to(post_point(line.to), share)])
    }
  }

  trail
}

pub fn Motion.anchor(self, game: Game) -> Point {
  @trail(game).last().map(step => step[1]) else post_point(gate)
}

pub fn Motion.ship(self) -> Point {
  point(@ship_x, cruising_height + 4.0 * (@seconds * 0.9).sin())
}
