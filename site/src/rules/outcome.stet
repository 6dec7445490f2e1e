// What a choice would lead to, worked out by making it, so a forecast can't differ from the rules.
import ./game { Game }
import ./harvest { Harvest, Sheaf, sheaves_in }
import ./parcel { Half }

pub data Outcome {
  key half: Half,
  // This is the harvest of the other half.
  harvest: Harvest,
  kept_sheaves: List<Sheaf>,
  game: Game,
}

// There's one for each half while a farmer is choosing, and none at other times.
pub fn outcomes(game: Game) -> List<Outcome> {
  :choosing(cut) = game.phase else return []
  Half.all.map(half => {
    after = game.after(:keep(half))
    Outcome {
      half,
      harvest: after.harvests[game.harvests.size],
      kept_sheaves: sheaves_in(cut.land(half), game.sown),
      game: after,
    }
  })
}
