// The sentences that describe a game.
import ../rules/game { Game, Kind }
import ../rules/harvest { Farmer }
import ../rules/outcome { Outcome }
import ../rules/record { Record }
import ../search/search { Rating }

pub fn sheaf_count(count: Int) -> Text { count.with_noun("sheaf", "sheaves") }

pub table explanation(kind: Kind) -> Str {
  :full_harvest => "A stuck anchor is lifted, and play goes on."
  :sudden_stop  => "A stuck anchor ends the game, whatever is left."
}

// Why a game of this kind can't be switched.
pub table refusal(kind: Kind) -> Str {
  :full_harvest => "A game with a lift can't become Sudden stop"
  :sudden_stop  => "It's too late to switch, since a stuck anchor has ended this game"
}

// What would work instead. There's nothing to undo between two computers.
pub fn remedy(kind: Kind, can_undo: Bool) -> Text {
  if not can_undo { return "For {kind.other().label}, start a New game." }
  match kind {
    :full_harvest => "To switch, Undo the choice that brought the first lift."
    :sudden_stop => "Undo that ending first."
  }
}

pub fn players(record: Record) -> Text {
  match (record.poppy, record.cornflower) {
    (:person, :person) => "Two people, taking turns"
    (:person, computer) => "You are Poppy, against the {computer.label}"
    (computer, :person) => "You are Cornflower, against the {computer.label}"
    (first, second) => "The {first.label} as Poppy, against the {second.label}"
  }
}

pub fn picture_description(game: Game) -> Text {
  anchor = game.furrow.anchor
  "The wheat field, with {sheaf_count(game.standing().size)} standing. The anchor is {anchor.x} east and {anchor.y} south of the north-west post."
}

pub fn verdict(game: Game) -> Text {
  winner = game.leader() else return "A draw, at {game.coins(:poppy)} each"
  "{winner.label} wins, {game.coins(winner)} to {game.coins(winner.rival())}"
}

pub fn headline(game: Game, is_persons_turn: Bool) -> Text {
  match game.phase {
    :steering if not is_persons_turn => "{game.turn().label} is steering…"
    :choosing(_) if not is_persons_turn => "{game.turn().label} is choosing…"
    :lifting if not is_persons_turn => "{game.turn().label} is lifting the anchor…"
    :steering => "{game.turn().label}, steer the anchor"
    :choosing(_) => "{game.turn().label}, which half stays in play?"
    :lifting => "{game.turn().label}, lift the anchor"
    :over => verdict(game)
  }
}

pub fn guidance(game: Game) -> Text {
  match game.phase {
    :steering => "Each turn is one step, to a post with an arrow. A step that reaches the hedge or the furrow cuts the parcel in two."
    :choosing(_) => "The half that isn't kept is harvested. {game.turn().rival().label} made the cut, and is paid double."
    :lifting => "The anchor has no step, so the cutter lifts it to a nearby post. {game.turn().rival().label} then steers from there."
    :over => ending(game)
  }
}

fn ending(game: Game) -> Text {
  last = game.harvests.last() else panic("a game ends with a harvest")
  if last.sheaves.is_empty() { return "The last sheaf is in, and the airship drifts on." }
  lack = if game.kind == :full_harvest {
    "no step left and no post to lift to"
  } else {
    "no step left"
  }

  crop = if last.sheaves.size == 1 { "sheaf" } else { "parcel's {last.sheaves.size} sheaves" }
  "The anchor had {lack}, so the last {crop} sold at the plain price of {last.price}."
}

pub fn play_left(outcome: Outcome) -> Text {
  if outcome.game.phase is :over { return "Ends the game. {verdict(outcome.game)}." }
  count = outcome.game.legal_moves().size
  if outcome.game.phase is :lifting {
    return "{outcome.game.turn().label} would lift the anchor, with {count.with_noun("post", "posts")} to pick from."
  }

  "The anchor has {count.with_noun("way", "ways")} on."
}

fn signed(coins: Int) -> Text {
  if coins > 0 { "+{coins}" } else if coins < 0 { "−{-coins}" } else { "0" }
}

fn reckoning(rating: Rating) -> Text {
  "{signed(rating.harvest)} from the harvest and {signed(rating.play_left)} from the play left"
}

// What's wrong with the other move, if it was decided by more than coins.
fn objection(farmer: Farmer, best: Rating, other: Rating) -> Text? {
  match (best.fate, other.fate) {
    (:win, :open) => "gives up a forced win"
    (:win | :open, :loss) => "would let {farmer.rival().label} force a win"
    (:loss, :loss) if other.loss_depth < best.loss_depth =>
      "would let {farmer.rival().label} force a win sooner"
    else => none
  }
}

// The clause that follows the other move's figures. It's empty if there's no objection.
fn ruling(farmer: Farmer, best: Rating, other: Rating) -> Text {
  fault = objection(farmer, best, other) else return ""
  ", and is ruled out because it {fault}"
}

// Why the first of two halves was preferred.
pub fn reasons(farmer: Farmer, best: Rating, other: Rating) -> Text {
  rejected = if other.ends_game and other.fate == :loss and best.fate != :loss {
    "would lose the game"
  } else {
    "comes to {signed(other.harvest)} and {signed(other.play_left)}{ruling(farmer, best, other)}"
  }

  "For {farmer.label}'s lead, that's {reckoning(best)}. The other half {rejected}."
}

// What the second best post for a lift comes to, or nothing if there's only one.
fn next_best_lift(farmer: Farmer, ratings: [Rating]) -> Text {
  [best, other, ..] = ratings else return ""
  :lift(heading) = other.move else panic("a lift is only rated against other lifts")
  " The next best, {heading.label}, comes to {signed(other.total())}{ruling(farmer, best, other)}."
}

pub fn hint(farmer: Farmer, ratings: [Rating]) -> Text {
  forecast = "The dots show how the play may go, which looks worth {signed(ratings[0].total())} to {farmer.label}'s lead."
  advice = match ratings[0].move {
    :keep(half) => "Keep half {half.number()}. {reasons(farmer, ratings[0], ratings[1])}"
    :steer(heading) => "Go {heading.label}. {forecast}"
    :lift(heading) => "Lift {heading.label}. {forecast}{next_best_lift(farmer, ratings)}"
  }

  match ratings[0].fate {
    :win => "{farmer.label} can force a win. {advice}"
    :open => advice
    :loss => "{farmer.rival().label} can force a win. {advice}"
  }
}
