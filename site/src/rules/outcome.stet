// What a choice would lead to, worked out by making it, so a forecast can't differ from the rules.
import ./game { Game }
import ./harvest { Harvest, Sheaf, sheaves_in }
import ./parcel { Half }
import ./transition { leads_to }

pub data Outcome {
  key half: Half,
  // This is the harvest of the other half.
  harvest: Harvest,
  kept_sheaves: List<Sheaf>,
  game: Game,
}

// There's one for each half while a farmer is choosing, and none at other times.
pub fn outcomes(game: Game) -> List<Outcome> {
  claim result.map(it => it.half)
    == if game.phase is :choosing(_) { [Half.left, :right] } else { [] }

  // Each has the game after its half is kept, the sale of the other, and the sheaves that stay.
  claim if game.phase is :choosing(cut) {
    every it in result {
      leads_to(game, :keep(it.half), it.game)
        and it.game.harvests.get(game.harvests.size) == it.harvest
        and it.kept_sheaves == sheaves_in(cut.land(it.half), game.sown)
    }
  }

  :choosing(cut) = game.phase else return []
  Half.all.map(half => {
    after = game.after(:keep(half))
    Outcome {
      half,
      harvest: after.harvests[game.harvests.size],
      kept_sheaves: sheaves_in(cut.land(half), game.sown),
      game: after,
    }
  })
}
