import ../rules/game { Move }
import ../rules/harvest { sheaf }
import ../rules/samples { cut_across, on_small_crop, stuck_in_corner, sudden_stop }
import ../search/search { Fate }

test "an ending says why it came" {
  stuck = on_small_crop(stuck_in_corner)
  expect headline(stuck, false) == "Poppy wins, 99 to 80"
  expect guidance(stuck)
    == "The anchor had no step left, so the last sheaf sold at the plain price of 19."

  crop = [
    sheaf(:poppy, 0, 0, :north), sheaf(:cornflower, 1, 0, :north), sheaf(:cornflower, 2, 0, :north),
  ]
  bare = cut_across(crop).after(:keep(:right))
  expect headline(bare, false) == "A draw, at 40 each"
  expect guidance(bare) == "The last sheaf is in, and the airship drifts on."
}

test "a choice is explained by its harvest and its play left" {
  best = Rating {
    move: :keep(:right),
    fate: :open,
    loss_depth: 0,
    harvest: -36,
    play_left: 20,
    ends_game: false,
  }

  other = Rating { ..best, move: :keep(:left), harvest: 0, play_left: -41 }
  expect hint(:poppy, [best, other])
    == "Keep half 2. For Poppy's lead, that's −36 from the harvest and +20 from the play left. The other half comes to 0 and −41."
  expect reasons(:poppy, best, Rating { ..other, fate: :loss, ends_game: true })
    .ends_with("half would lose the game.")
}

fn rated(move: Move, fate: Fate, loss_depth: Int = 0, ends_game: Bool = false) -> Rating {
  Rating { move, fate, loss_depth, harvest: 0, play_left: 12, ends_game }
}

fn said_of_other_half(best: Rating, other: Rating) -> Text {
  reasons(:poppy, best, other).cut_text("The other half ").1 else panic("it isn't mentioned")
}

test "a half that's kept for more than coins says what for" {
  half = Move.keep(:left)
  (win, open, late_loss) = (rated(half, :win), rated(half, :open), rated(half, :loss, 4))
  (early_loss, defeat) = (rated(half, :loss, 2), rated(half, :loss, ends_game: true))
  ruled_out = "comes to 0 and +12, and is ruled out because it"

  expect said_of_other_half(win, open) == "{ruled_out} gives up a forced win."
  for best in [win, open] {
    expect said_of_other_half(best, late_loss) == "{ruled_out} would let Cornflower force a win."
    expect said_of_other_half(best, defeat) == "would lose the game."
  }

  for other in [early_loss, defeat] {
    expect said_of_other_half(late_loss, other)
      == "{ruled_out} would let Cornflower force a win sooner."
  }

  for level in [win, open, late_loss, defeat] {
    expect said_of_other_half(level, level) == "comes to 0 and +12."
  }
}

test "a hint says who can force a win, if anyone can" {
  for move in [Move.steer(:north), :keep(:left), :lift(:east)] {
    plain = hint(:poppy, [rated(move, :open); 2])
    expect not plain.contains("win")
    expect hint(:poppy, [rated(move, :win); 2]) == "Poppy can force a win. {plain}"
    expect hint(:poppy, [rated(move, :loss, 3); 2]) == "Cornflower can force a win. {plain}"
  }
}

test "a hint for a lift says what's wrong with the next best post, if there is one" {
  best = rated(:lift(:east), :open)
  expect hint(:poppy, [best]).ends_with("worth +12 to Poppy's lead.")
  expect hint(:poppy, [best, rated(:lift(:south), :loss, 3)]).ends_with(
    "The next best, south, comes to +12, and is ruled out because it would let Cornflower force a win."
  )
}

expect players(sudden_stop([], cornflower: :farmhand)) == "You are Poppy, against the Farmhand"

expect players(sudden_stop([], poppy: :old_hand)) == "You are Cornflower, against the Old hand"
