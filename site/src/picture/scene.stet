// Puts the picture together, from the back to the front.
import browser
import ../rules/game { Game }
import ./airship
import ./crop
import ./landscape
import ./marks { Marks }
import ./motion { Motion }
import ./paint { Pen }
import ./patchwork { Patch }

// `motion` has to have been advanced with this game, so that it has an age for each patch.
pub fn draw(pen: Pen, game: Game, patches: [Patch], preview: Marks, motion: Motion) {
  pen.line_cap = :round
  pen.line_join = :round
  landscape.draw_distance(pen, motion.seconds, motion.dusk)
  crop.draw_wheat(pen, motion.seconds)
  for i, patch in patches {
    patchwork.draw_cloth(pen, patch, i, min(1.0, motion.ages[i] / 0.4))
  }

  marks.draw_ground_marks(pen, preview, patches.size)
  landscape.draw_hedge(pen)
  airship.draw_furrow(pen, motion.trail(game))
  crop.draw_posts(pen)
  airship.draw_airship(pen, motion, game)

  // The sheaves come after the rope and the anchor, so that none is ever hidden.
  for sheaf in game.standing() { crop.draw_sheaf(pen, sheaf) }
  for harvest in game.harvests { patchwork.draw_buttons(pen, harvest) }
  marks.draw_top_marks(pen, preview)
  for i, harvest in game.harvests { patchwork.draw_delivery(pen, harvest, motion.ages[i]) }
}
