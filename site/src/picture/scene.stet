// Puts the picture together, from the back to the front.
import browser
import ../rules/game { Game }
import ./crop
import ./landscape
import ./paint { Pen }

pub fn draw(pen: Pen, game: Game, seconds: F64) {
  pen.line_cap = :round
  pen.line_join = :round
  landscape.draw_distance(pen, seconds, 0.0)
  crop.draw_wheat(pen, seconds)
  landscape.draw_hedge(pen)
  crop.draw_posts(pen)
  for sheaf in game.standing() { crop.draw_sheaf(pen, sheaf) }
}
