// The game that's on the page.
import ../rules/game { Game }
import ../rules/sowing { sow }

pub var game = Game(sow(1))
