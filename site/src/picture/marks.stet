// What's drawn over the field to show a choice, or a move that someone is thinking of.
import browser
import math { pi }
import ../rules/game { Game, Move }
import ../rules/harvest { Farmer }
import ../rules/parcel { Half }
import ./layout { Point, point, post_point }
import ./paint { Pen, add_line, color_of, cream, disc, fill, line, placed, stroke, write }
import ./patchwork { Patch, patch_of, trace_area, trace_outline }
import ./route { Leg }
import ./shape { Shape, shape_of }

// A step or a lift that a farmer might make.
pub data Course { leg: Leg, farmer: Farmer }

pub data Marks {
  // The step that would be plowed.
  aim: List<Point> = [],
  // The steps that a hint expects, in order.
  forecast: List<Course> = [],
  lifts: List<Course> = [],
  // The steps that the rival would have after a lift.
  replies: List<Course> = [],
  halves: List<(Half, Shape)> = [],
  // The patch that would be harvested.
  ghost: Patch? = none,
  // A patch that's being pointed out.
  lit: Shape? = none,
}

// `considered` has to be a legal move.
pub fn marks_for(game: Game, considered: Move?) -> Marks {
  move = considered else return Marks { halves: halves_of(game) }
  after = game.after(move)
  var marks = land_marks(game, move, after)
  match move {
    :steer(_) => marks.aim = [post_point(game.furrow.anchor), post_point(after.furrow.anchor)]
    :keep(_) => {}
    :lift(_) => {
      marks.lifts = [course_of(game, move)]
      marks.replies = next_steps(after)
    }
  }

  marks
}

// Marks the first of some legal moves, and the steps and lifts of them all. The rival's replies to
// a lift would crowd the line, so they only show while that lift is pointed at.
pub fn marks_for_line(game: Game, moves: [Move], is_pointed_at: Bool = false) -> Marks {
  first = moves.first() else return marks_for(game, none)
  after = game.after(first)
  var marks = land_marks(game, first, after)
  if is_pointed_at and first is :lift(_) { marks.replies = next_steps(after) }
  var position = game
  for move in moves {
    if move is :steer(_) { marks.forecast.push(course_of(position, move)) }
    if move is :lift(_) { marks.lifts.push(course_of(position, move)) }
    position = position.after(move)
  }

  marks
}

// The halves that a move would make or keep, and the patch that it would harvest.
fn land_marks(game: Game, move: Move, after: Game) -> Marks {
  :keep(kept) = move else return Marks { halves: halves_of(after) }
  Marks {
    halves: halves_of(game).filter(((half, _)) => half == kept),
    ghost: patch_of(after.harvests[game.harvests.size]),
  }
}

fn course_of(game: Game, move: Move) -> Course {
  (from, to) = (game.furrow.anchor, game.after(move).furrow.anchor)
  Course { leg: Leg { from, to, is_lift: move is :lift(_) }, farmer: game.turn() }
}

fn next_steps(game: Game) -> List<Course> { game.legal_moves().map(step => course_of(game, step)) }

fn halves_of(game: Game) -> List<(Half, Shape)> {
  :choosing(cut) = game.phase else return []
  Half.all.map(half => (half, shape_of(cut.land(half), game.sown)))
}

// These match the options' colors in choice.css.
table half_color(half: Half) -> Str {
  :left  => "#0f7b6c"
  :right => "#7b3fa0"
}

// A large half is only lightly tinted, or the whole field would flash at every cut.
fn wash(half: Half, shape: Shape) -> Text {
  opacity = max(0.1, 0.65 - F64(shape.triangles.size) / 150.0)
  if half == :left { "rgb(120 226 204 / {opacity})" } else { "rgb(216 180 255 / {opacity})" }
}

// This goes under the furrow and the sheaves.
pub fn draw_ground_marks(pen: Pen, marks: Marks, next_index: Int) {
  for (half, shape) in marks.halves {
    pen.save()
    trace_area(pen, shape)
    fill(pen, wash(half, shape))
    pen.clip()
    trace_outline(pen, shape)
    stroke(pen, half_color(half), 17.0)
    pen.restore()
  }

  if marks.ghost is some(patch) { patchwork.draw_cloth(pen, patch, next_index, 0.85) }

  pen.set_line_dash([1.0, 11.0])
  line(pen, marks.aim, "#452a14", 7.0)
  for step in marks.forecast {
    line(pen, [step.leg.ground(0.0), step.leg.ground(1.0)], color_of(step.farmer).css(), 7.0)
  }

  pen.set_line_dash(List<F64>())
}

pub fn draw_top_marks(pen: Pen, marks: Marks) {
  if marks.lit is some(shape) {
    trace_outline(pen, shape)
    stroke(pen, "rgb(255 255 255 / 0.45)", 15.0)
    stroke(pen, "white", 6.0)
  }

  if marks.ghost is some(patch) { patchwork.draw_buttons(pen, patch.harvest) }
  for course in marks.replies + marks.lifts { draw_arrow(pen, course) }
  for (half, shape) in marks.halves {
    disc(pen, shape.label, 21.0, cream.css())
    disc(pen, shape.label, 18.5, half_color(half))
    write(pen, "{half.number()}", shape.label, 25, "white")
  }

  for i, step in marks.forecast { draw_number(pen, step, i + 1) }
}

// No two steps have the same middle, so their numbers never overlap. Each tag points the way that
// its step goes, which also tells it from a sheaf.
fn draw_number(pen: Pen, step: Course, number: Int) {
  middle = step.leg.ground(0.5)
  way = middle - step.leg.ground(0.0)
  placed(pen, middle, 1.0, () => {
    pen.rotate(way.y.atan2(way.x))
    pen.begin_path()
    pen.arc(0, 0, 14, 0.3 * pi, 1.7 * pi)
    pen.line_to(24, 0)
    pen.close_path()
    fill(pen, color_of(step.farmer).css())
    stroke(pen, cream.css(), 2.5)
  })

  write(pen, "{number}", middle, 21, "white")
}

// A lift's arrow is bowed to its left. Any arrow stops short of its post, which may have a button.
fn draw_arrow(pen: Pen, course: Course) {
  leg = course.leg
  way = leg.ground(1.0) - leg.ground(0.0)
  shaft = List.filled_by(13, i => {
    share = 0.76 * F64(i) / 12.0
    leg.ground(share) + point(way.y, -way.x) * (0.25 * leg.rise(share))
  })

  tip = shaft[12]
  back = (shaft[11] - tip) * (11.0 / (shaft[11] - tip).length())
  aside = point(-back.y, back.x) * 0.7
  pen.begin_path()
  add_line(pen, shaft)
  add_line(pen, [tip + back + aside, tip, tip + back - aside])
  stroke(pen, cream.css(), 9.0)
  stroke(pen, color_of(course.farmer).css(), 4.5)
}
