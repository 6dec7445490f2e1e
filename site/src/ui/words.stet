// The sentences that describe a game.
import ../rules/game { Game }
import ../rules/outcome { Outcome }

pub fn sheaf_count(count: Int) -> Text { count.with_noun("sheaf", "sheaves") }

pub fn verdict(game: Game) -> Text {
  winner = game.leader() else return "A draw, at {game.coins(:poppy)} each"
  "{winner.label} wins, {game.coins(winner)} to {game.coins(winner.rival())}"
}

pub fn headline(game: Game, is_persons_turn: Bool) -> Text {
  match game.phase {
    :steering if not is_persons_turn => "{game.turn().label} is steering…"
    :choosing(_) if not is_persons_turn => "{game.turn().label} is choosing…"
    :steering => "{game.turn().label}, steer the anchor"
    :choosing(_) => "{game.turn().label}, which half stays in play?"
    :over => verdict(game)
  }
}

pub fn guidance(game: Game) -> Text {
  match game.phase {
    :steering => "One step to a nearby post. Whoever reaches the hedge or the furrow cuts the parcel, and is paid double in that harvest."
    :choosing(_) => "The half that isn't kept is harvested. {game.turn().rival().label} made the cut, and is paid double."
    :over => ending(game)
  }
}

fn ending(game: Game) -> Text {
  last = game.harvests.last() else panic("a game ends with a harvest")
  if last.sheaves.is_empty() { return "The last sheaf is in, and the airship drifts on." }
  "The anchor had no step left, so the last parcel's {sheaf_count(last.sheaves.size)} sold at the plain price of {last.price}."
}

pub fn play_left(outcome: Outcome) -> Text {
  if outcome.game.phase is :over { return "Ends the game. {verdict(outcome.game)}." }
  "The anchor has {outcome.game.legal_moves().size.with_noun("way", "ways")} on."
}
