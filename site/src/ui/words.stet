// The sentences that describe a game.
import ../rules/game { Game }
import ../rules/outcome { Outcome }

pub fn sheaf_count(count: Int) -> Text { count.with_noun("sheaf", "sheaves") }

pub fn verdict(game: Game) -> Text {
  winner = game.leader() else return "A draw, at {game.coins(:poppy)} each"
  "{winner.label} wins, {game.coins(winner)} to {game.coins(winner.rival())}"
}

pub fn headline(game: Game) -> Text {
  match game.phase {
    :steering => "{game.turn().label}, steer the anchor"
    :choosing(_) => "{game.turn().label}, which half stays in play?"
    :over => verdict(game)
  }
}

pub fn guidance(game: Game) -> Text {
  match game.phase {
    :steering => "Pick a post next to it. Reach the hedge or the furrow to cut the parcel, and your sheaves in that harvest pay double."
    :choosing(_) =>
      "The other is harvested now. {game.turn().rival().label} made the cut, and is paid double."
    :over => ending(game)
  }
}

fn ending(game: Game) -> Text {
  last = game.harvests.last() else panic("a game ends with a harvest")
  if last.sheaves.is_empty() { return "The last sheaf is in, and the airship drifts on." }
  "The anchor had no step left, so the last parcel's {sheaf_count(last.sheaves.size)} sold at the plain price of {last.price}."
}

pub fn play_left(outcome: Outcome) -> Text {
  if outcome.game.phase is :over { return "Ends the game. {verdict(outcome.game)}." }
  "The anchor has {outcome.game.legal_moves().size.with_noun("way", "ways")} on."
}
