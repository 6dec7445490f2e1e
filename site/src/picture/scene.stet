// Puts the picture together, from the back to the front.
import browser
import ../rules/game { Game }
import ./airship
import ./crop
import ./landscape
import ./motion { Motion }
import ./paint { Pen }

pub fn draw(pen: Pen, game: Game, motion: Motion) {
  pen.line_cap = :round
  pen.line_join = :round
  landscape.draw_distance(pen, motion.seconds, motion.dusk)
  crop.draw_wheat(pen, motion.seconds)
  landscape.draw_hedge(pen)
  airship.draw_furrow(pen, motion.trail(game))
  crop.draw_posts(pen)
  for sheaf in game.standing() { crop.draw_sheaf(pen, sheaf) }
  airship.draw_airship(pen, motion, game)
}
