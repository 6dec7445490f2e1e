// Puts the picture together, from the back to the front.
import browser
import ../rules/game { Game }
import ./airship
import ./crop
import ./landscape
import ./layout { Point }
import ./marks { Marks }
import ./motion { Motion }
import ./paint { Pen }
import ./patchwork { Patch, patch_of }
import ./quilt { Quilt }

const fade_seconds = 0.4

// What's worked out once for each move, and not in every frame.
pub data Scene { game: Game, patches: List<Patch>, stalks: List<Point> }

pub fn scene_of(game: Game) -> Scene {
  Scene { game, patches: game.harvests.map(patch_of), stalks: crop.stalks_in(game.parcel) }
}

// `motion` has to have been advanced with this game, so that it has an age for each patch.
pub fn Scene.draw(self, pen: Pen, edit quilt: Quilt, preview: Marks, motion: Motion) {
  landscape.draw_distance(pen, motion.seconds, motion.dusk)
  crop.draw_wheat(pen, @stalks, motion.seconds)

  sewn = motion.ages.count(age => age >= fade_seconds)
  for i in sewn..@patches.size {
    patchwork.draw_cloth(pen, @patches[i], i, motion.ages[i] / fade_seconds)
  }

  marks.draw_ground_marks(pen, preview, @patches.size)
  quilt.draw(pen, @patches[..sewn])

  airship.draw_furrow(pen, motion.trail(@game))
  crop.draw_posts(pen)
  airship.draw_airship(pen, motion, @game)

  // The sheaves come after the rope and the anchor, so that none is ever hidden.
  for sheaf in @game.standing() { crop.draw_sheaf(pen, sheaf) }
  for harvest in @game.harvests { patchwork.draw_buttons(pen, harvest) }
  marks.draw_top_marks(pen, preview)
  for i, harvest in @game.harvests { patchwork.draw_delivery(pen, harvest, motion.ages[i]) }
}
