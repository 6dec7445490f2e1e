// What's drawn over the field to show a choice, or a move that someone is thinking of.
import browser
import ../rules/game { Game, Move }
import ../rules/parcel { Half }
import ./layout { Point, post_point }
import ./paint { Pen, cream, disc, fill, line, stroke, write }
import ./patchwork { Patch, patch_of, trace_area, trace_outline }
import ./shape { Shape, shape_of }

pub data Marks {
  // The steps that would be plowed.
  aim: List<[Point; 2]> = [],
  halves: List<(Half, Shape)> = [],
  // The patch that would be harvested.
  ghost: Patch? = none,
  // A patch that's being pointed out.
  lit: Shape? = none,
}

// `considered` has to be a legal move.
pub fn marks_for(game: Game, considered: Move?) -> Marks {
  move = considered else return Marks { halves: halves_of(game) }
  after = game.after(move)
  match move {
    :steer(_) => Marks {
      aim: [[post_point(game.furrow.tip()), post_point(after.furrow.tip())]],
      halves: halves_of(after),
    }
    :keep(kept) => Marks {
      halves: halves_of(game).filter(((half, _)) => half == kept),
      ghost: patch_of(after.harvests[game.harvests.size]),
    }
    :lift(_) => Marks {}
  }
}

// Marks the first of some legal moves, and dots the furrow that they would all plow.
pub fn marks_for_line(game: Game, moves: [Move]) -> Marks {
  var end = game
  for move in moves { end = end.after(move) }
  Marks {
    ..marks_for(game, moves.first()),
    aim: end.furrow.lines[game.furrow.steps()..].map(it => [
      post_point(it.from),
      post_point(it.to),
    ]),
  }
}

fn halves_of(game: Game) -> List<(Half, Shape)> {
  :choosing(cut) = game.phase else return []
  Half.all.map(half => (half, shape_of(cut.land(half), game.sown)))
}

// These match the options' colors in choice.css.
table half_color(half: Half) -> Str {
  :left  => "#0f7b6c"
  :right => "#7b3fa0"
}

// A large half is only lightly tinted, or the whole field would flash at every cut.
fn wash(half: Half, shape: Shape) -> Text {
  opacity = max(0.1, 0.65 - F64(shape.triangles.size) / 150.0)
  if half == :left { "rgb(120 226 204 / {opacity})" } else { "rgb(216 180 255 / {opacity})" }
}

// This goes under the furrow and the sheaves.
pub fn draw_ground_marks(pen: Pen, marks: Marks, next_index: Int) {
  for (half, shape) in marks.halves {
    pen.save()
    trace_area(pen, shape)
    fill(pen, wash(half, shape))
    pen.clip()
    trace_outline(pen, shape)
    stroke(pen, half_color(half), 17.0)
    pen.restore()
  }

  if marks.ghost is some(patch) { patchwork.draw_cloth(pen, patch, next_index, 0.85) }

  pen.set_line_dash([1.0, 11.0])
  for step in marks.aim { line(pen, step, "#452a14", 7.0) }
  pen.set_line_dash(List<F64>())
}

pub fn draw_top_marks(pen: Pen, marks: Marks) {
  if marks.lit is some(shape) {
    trace_outline(pen, shape)
    stroke(pen, "rgb(255 255 255 / 0.45)", 15.0)
    stroke(pen, "white", 6.0)
  }

  if marks.ghost is some(patch) { patchwork.draw_buttons(pen, patch.harvest) }
  for (half, shape) in marks.halves {
    disc(pen, shape.label, 21.0, cream.css())
    disc(pen, shape.label, 18.5, half_color(half))
    write(pen, "{half.number()}", shape.label, 25, "white")
  }
}
