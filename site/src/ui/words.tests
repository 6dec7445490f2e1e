import ../rules/game { small_crop, steered }
import ../rules/grid { Heading }
import ../rules/harvest { sheaf }

test "an ending says why it came" {
  wedged = steered(small_crop(), [Heading.north_east; 3]).after(:keep(:left))
  expect headline(wedged, false) == "Poppy wins, 99 to 80"
  expect guidance(wedged)
    == "The anchor had no step left, so the last parcel's 1 sheaf sold at the plain price of 19."

  crop = [
    sheaf(:poppy, 0, 0, :north), sheaf(:cornflower, 1, 0, :north), sheaf(:cornflower, 2, 0, :north),
  ]
  bare = steered(crop, [Heading.east; 7]).after(:keep(:right))
  expect headline(bare, false) == "A draw, at 40 each"
  expect guidance(bare) == "The last sheaf is in, and the airship drifts on."
}

test "a choice is explained by its harvest and its play left" {
  best = Rating {
    move: :keep(:right),
    fate: :open,
    loss_depth: 0,
    harvest: -36,
    play_left: 20,
    ends_game: false,
  }

  other = Rating { ..best, move: :keep(:left), harvest: 0, play_left: -41 }
  expect hint(:poppy, [best, other])
    == "Keep half 2. For Poppy's lead, that's −36 from the harvest and +20 from the play left. The other half comes to 0 and −41."
  expect reasons(:poppy, best, Rating { ..other, fate: :loss, ends_game: true })
    .ends_with("half would lose the game.")
}

expect billing(Record { field: 7 }) == "Field 7 · You are Poppy, against the Farmhand"

expect billing(Record { poppy: :old_hand, cornflower: :person })
  == "Field 1 · You are Cornflower, against the Old hand"
