import ./grid { columns }
import ./harvest { count_owned, sheaf }
import ./samples {
  bare_cut, cut_across, each_kind, last_of, lifted_in_triangle, long_game_positions, on_field_1,
  on_small_crop, random_game, short_game, small_crop, stuck_in_corner, stuck_in_triangle,
  stuck_in_west, takings,
}
import ./sowing { FieldNumber }

test "the first step has to leave the hedge" {
  expect on_small_crop([]).legal_moves()
    == [:steer(:north_east), :steer(:east), :steer(:south_east)]
}

test "the cutter's rival chooses, the other half pays both, and the chooser steers on" {
  cut = cut_across(small_crop())
  expect cut.turn() == :cornflower and cut.harvests.is_empty()

  north_sold = cut.after(:keep(:right))
  expect (north_sold.coins(:poppy), north_sold.coins(:cornflower)) == (80, 20)
  expect north_sold.price == 19 and north_sold.turn() == :cornflower
  expect north_sold.legal_moves() == [:steer(:south_west)]

  south_sold = cut.after(:keep(:left))
  expect (south_sold.coins(:poppy), south_sold.coins(:cornflower)) == (40, 60)
  expect south_sold.leader() == :cornflower
}

test "a stuck anchor ends the game, and the last parcel pays nobody double" {
  // The last step meets the north hedge at a slant, which leaves no room on the west side.
  game = on_small_crop(stuck_in_corner)
  expect game.phase == :over and game.legal_moves().is_empty()
  expect game.harvests.map(it => (it.pay(:poppy), it.pay(:cornflower))) == [(80, 80), (19, 0)]
}

test "the game ends when the half that's kept has no sheaves" {
  game = cut_across([sheaf(:poppy, 0, 0, :north)]).after(:keep(:right))
  expect game.phase == :over and game.coins(:poppy) == 40
}

test "the price falls with each sale of a long game, and stops at 1" {
  game = last_of(long_game_positions())
  sales = game.harvests.filter(it => not it.sheaves.is_empty())
  expect game.phase == :over and game.harvests.size > sales.size
  expect sales.map(it => Int(it.price))
    == [20, 19, 18, 17, 16, 15, 14, 13, 12, 11, 10, 9, 8, 7, 6, 5, 4, 3, 2, 1, 1, 1]
}

test "just the listed moves are allowed" (number: FieldNumber, seed: u32) {
  games = random_game(number, seed, each_kind())
  game = games[seed % games.size]
  for move in every_move {
    var tried = copy game
    expect tried.play(move) == game.legal_moves().has(move)
  }
}

test "a cut is complete just when the anchor meets the hedge or its furrow" (
  number: FieldNumber,
  seed: u32,
) {
  games = random_game(number, seed, each_kind())
  for i in 1..games.size {
    (before, game) = (games[i - 1], games[i])
    if before.phase != :steering { continue }
    anchor = game.furrow.anchor
    is_on_hedge = anchor.x == 0 or anchor.x == columns or anchor.y == 0 or anchor.y == rows
    expect (game.phase is :choosing(_))
      == (is_on_hedge or before.furrow.lines.any(line => line.from == anchor or line.to == anchor))
  }
}

test "every game ends, with the whole field and all 32 sheaves harvested" (
  number: FieldNumber,
  seed: u32,
) {
  game = last_of(random_game(number, seed, each_kind()))
  expect game.phase == :over
  expect game.harvests.sum(it => it.land.size) == 168
  for farmer in Farmer.all {
    expect game.harvests.sum(it => count_owned(it.sheaves, farmer)) == 16
  }
}

test "the cutter lifts a stuck anchor, to a post on the hedge or the furrow that has a step" {
  game = on_field_1(stuck_in_west)
  expect takings(game) == (40, 20) and game.price == 19 and game.standing().size == 30
  expect game.phase == :lifting and game.turn() == :poppy
  expect game.furrow.anchor == Post { x: 0, y: 2 }
  expect game.legal_moves() == [:lift(:north), :lift(:north_east), :lift(:east), :lift(:south)]
}

test "a lift may pass over a patch, changes nothing but the post, and leaves the chooser to steer" {
  stuck = on_field_1(stuck_in_west)
  game = stuck.after(:lift(:east))
  expect game.furrow.anchor == Post { x: 1, y: 2 } and game.furrow.lines == stuck.furrow.lines
  expect takings(game) == (40, 20) and game.price == 19 and game.turn() == :cornflower
  expect game.legal_moves()
    == [:steer(:north_east), :steer(:east), :steer(:south_east), :steer(:south)]
}

test "the furrow from before a lift completes a cut" {
  cut = on_field_1(bare_cut)
  onward = cut.after(:keep(:left))
  expect onward.harvests[1].sheaves.is_empty() and onward.harvests[1].cutter == :cornflower
  expect onward.price == 19 and onward.turn() == :poppy and onward.phase == :steering
  expect onward.furrow.anchor == Post { x: 1, y: 1 } and onward.legal_moves().size == 5

  bare = cut.after(:keep(:right))
  expect bare.phase == :over and takings(bare) == (325, 590)
}

test "a triangle has neither a step nor a lift, so it ends the game" {
  expect on_field_1(stuck_in_triangle).legal_moves() == [:lift(:south_east), :lift(:south)]
  expect on_field_1(lifted_in_triangle).legal_moves() == [Move.steer(:east)]

  game = on_field_1(short_game)
  expect game.phase == :over and takings(game) == (319, 640)
  expect game.furrow.steps() == 3 and game.harvests.size == 3
  expect game.harvests[2].land.size == 2 and game.harvests[2].pay(:poppy) == 19
}

test "in Sudden stop, a stuck anchor ends the game" {
  game = on_field_1(stuck_in_west, kind: :sudden_stop)
  expect game.phase == :over and takings(game) == (325, 305)
}

// Whether a step from this post could go through the land. This goes by the wedges' borders, which
// the rules don't use for a step.
fn has_way_through(land: Parcel, furrow: Furrow, post: Post) -> Bool {
  land.keys()
    .flat_map(wedge => wedge.borders())
    .any(
      it => (it.from == post or it.to == post)
        and land.has(it.beyond)
        and furrow.can_plow(it.from, it.to)
    )
}

const every_post = List.filled_by(8 * 7, i => Post { x: i % 8, y: i / 8 })

test "there's a lift just when a kept half has a sheaf but no step, and to just the right posts" (
  number: FieldNumber,
  seed: u32,
) {
  set_time_limit(120s)
  for game in random_game(number, seed, :full_harvest) {
    :choosing(cut) = game.phase else continue
    anchor = game.furrow.anchor
    dug = game.furrow.lines.flat_map(line => [line.from, line.to])
    near = every_post.filter(it => anchor.is_next_to(it) and (it.is_on_hedge() or dug.has(it)))
    for half in Half.all {
      land = cut.land(half)
      is_stuck =
        game.sown.any(it => land.has(it.wedge)) and not has_way_through(land, game.furrow, anchor)
      kept = game.after(:keep(half))
      lifts = kept.legal_moves().filter(move => move is :lift(_))
      expect Set.of(lifts.map(move => kept.after(move).furrow.anchor))
        == Set.of(near.filter(post => is_stuck and has_way_through(land, game.furrow, post)))
    }
  }
}

test "no choice ends a Full harvest game while a step could go through a parcel with a sheaf" (
  number: FieldNumber,
  seed: u32,
) {
  set_time_limit(120s)
  choices = random_game(number, seed, :full_harvest).filter(it => it.phase is :choosing(_))
  for game in choices.flat_map(it => Half.all.map(half => it.after(:keep(half)))) {
    last = game.harvests[game.harvests.size - 1]
    if game.phase != :over or last.sheaves.is_empty() { continue }
    expect last.sheaves.size == 1
    expect not every_post.any(post => has_way_through(last.land, game.furrow, post))
  }
}
