import test_tabs { BrowserTab, becomes_true, css, wait }
import ../helpers {
  click_all, colors_by_furrow, headline, open_game, open_page, open_saved, play_to, save,
  saved_moves, scores,
}
import ../rules/game { Move }
import ../rules/grid { Heading }
import ../rules/record { Player }
import ../rules/samples {
  before_corner_cut, corner_cut, corner_sold, full_harvest, last_of, latest, north_cut,
  stuck_in_north, stuck_in_west, sudden_stop, west_cut,
}

with test_tabs

test "the computer answers a step, and nobody can move for it meanwhile" {
  tab = open_page()
  tab.click("Steer east")
  expect headline(tab) == "Cornflower is steering…" and tab.count(css(".post")) == 0
  expect becomes_true(5s, () => headline(tab).starts_with("Poppy"))
}

test "a new game drops the move that the computer was about to make" {
  tab = open_page()
  click_all(tab, ["Steer east", "New game"])
  wait(600ms)
  tab.click("Drop the anchor")
  wait(3s)
  expect headline(tab) == "Poppy, steer the anchor" and tab.count(css(".post")) == 3
}

test "two computers play a game to its end" {
  set_time_limit(120s)
  tab = open_game(:sudden_stop, poppy: "farmhand", cornflower: "neighbor")
  tab.set_frame_rate(1)
  expect becomes_true(5m, () => headline(tab).contains(" wins, "))
  expect tab.texts(css(".purse small")) == ["0 sheaves left", "0 sheaves left"]
  [poppy, _, cornflower] = scores(tab) else panic("there are three figures")
  expect headline(tab) == "Cornflower wins, {cornflower} to {poppy}"
}

test "two computers lift their way to the end of a Full harvest game" {
  set_time_limit(5m)
  start = full_harvest(stuck_in_north, poppy: :neighbor, cornflower: :neighbor)
  tab = open_saved(start)
  tab.set_frame_rate(1)
  expect becomes_true(5m, () => tab.count(css(".replay")) == 1)
  record = Record { ..start, moves: saved_moves(tab) }
  expect record.moves.count(move => move is :lift(_)) > 1
  expect record.positions().size == record.moves.size + 1
  expect latest(record).harvests.last() is some(last) and last.sheaves.size <= 1
}

test "the computer keeps the better half, says why, and takes that back with an undo" {
  tab = open_page()
  save(tab, sudden_stop(before_corner_cut, cornflower: :farmhand))
  tab.click("Cut north")
  expect tab.is_disabled("Keep half 1") and tab.is_disabled("Hint")
  expect becomes_true(3s, () => scores(tab) == ["80", "19", "20"])

  // The harvest is 20 less 80. Cornflower's next step leaves Poppy no cut worth making, so the play
  // left is one more sheaf at 19. In half 1 it's 300 less 560.
  expect tab.has_text(css(".remark"), "that's −60 from the harvest and +19 from the play left.")
  expect tab.has_text(css(".remark"), "The other half comes to −260 and")
  expect tab.has_text(css(".remark"), "is ruled out because it would let Poppy force a win.")
  tab.click("Undo")
  expect tab.count(css(".remark p")) == 0
}

test "a hint marks a move, and goes when any move is made" {
  tab = open_game(:sudden_stop)
  play_to(tab, corner_cut)
  tab.click("Hint")
  wait(1s)
  expect tab.has_text(
    css(".remark"),
    "Keep half 2. For Cornflower's lead, that's −60 from the harvest",
  )
  expect tab.attribute(css(".hinted"), "aria-label") == "Keep half 2"
  tab.click("Keep half 1")
  expect tab.count(css(".hinted, .remark p")) == 0
}

test "a hint that arrives after the move isn't shown" {
  tab = open_game(:sudden_stop)
  click_all(tab, ["Hint", "Steer east"])
  wait(1s)
  expect tab.count(css(".hinted, .remark p")) == 0
}

fn remark(tab: BrowserTab) -> Text { tab.texts(css(".remark p")).join("") }

// The label of the move that the hint marks.
fn hinted(tab: BrowserTab) -> Text {
  tab.click("Hint")
  expect becomes_true(5s, () => tab.count(css(".hinted")) == 1)
  tab.attribute(css(".hinted"), "aria-label") else panic("a move has a label")
}

test "the hint keeps the game open where the best lead would lose it" {
  moves: List<Move> = [
    :steer(:east), :steer(:north_west), :keep(:right), :steer(:east), :steer(:north_west),
    :keep(:right), :steer(:north_east), :keep(:right), :steer(:south),
  ]
  tab = open_saved(sudden_stop(moves, field: 77))
  expect hinted(tab).cut(' ').1 is some("north-east" | "south-east" | "south")
  expect not remark(tab).contains("force")

  tab.click("Cut west")
  expect hinted(tab) == "Keep half 1"

  // Cornflower's lead of 78 falls to 25.
  expect remark(tab)
    == "The pilot calls down: Cornflower can force a win. Keep half 1. For Cornflower's lead, that's −36 from the harvest and −17 from the play left. The other half would lose the game."
  tab.click("Keep half 1")
  expect headline(tab) == "Cornflower wins, 316 to 291"
}

test "the hint puts off a loss that it can't avoid" {
  moves: List<Move> = [:steer(:south_east), :steer(:south_east), :steer(:south_west), :keep(:right)]
  tab = open_saved(sudden_stop(moves, field: 22))
  expect hinted(tab).ends_with(" north")
  expect remark(tab).starts_with("The pilot calls down: Poppy can force a win. Go north. ")
}

test "the first hint of a game leaves it open" {
  tab = open_game(:sudden_stop)
  expect hinted(tab) is "Steer east" | "Steer north-east"
  expect not remark(tab).contains("force")
}

fn computers_move(record: Record) -> Move {
  tab = open_saved(record)
  expect becomes_true(5s, () => saved_moves(tab).size > record.moves.size)
  move = saved_moves(tab)[record.moves.size]
  tab.close()
  move
}

fn step_on_field_85(cornflower: Player) -> Move {
  moves: List<Move> = [:steer(:north_east), :steer(:east), :steer(:north_west)]
  computers_move(sudden_stop(moves, field: 85, cornflower: cornflower))
}

test "the Farmhand doesn't hand over the game" {
  expect step_on_field_85(:farmhand) is not :steer(:south_west | :north_west)
}

test "the Neighbor doesn't hand over the game" {
  expect step_on_field_85(:neighbor) is :steer(:north | :north_east | :west)
}

test "the Old hand takes its only forced win" {
  expect step_on_field_85(:old_hand) == :steer(:north)
}

const last_cut_on_field_79: List<Move> = [
  :steer(:north_east), :steer(:north_east), :steer(:east), :steer(:north_west), :keep(:left),
  :steer(:south),
]

test "the computer keeps a half that wins, though the other has the better lead" {
  tab = open_saved(sudden_stop(last_cut_on_field_79, field: 79, cornflower: :farmhand))
  expect becomes_true(5s, () => saved_moves(tab).size > 6)
  expect saved_moves(tab)[6] == :keep(:left)
  expect headline(tab) == "Cornflower wins, 597 to 374"
}

test "the computer says why it kept the half that ended the game" {
  tab = open_saved(sudden_stop(last_cut_on_field_79, field: 79, cornflower: :farmhand))
  expect becomes_true(5s, () => headline(tab).contains(" wins, "))

  // The harvest is 19 less 3 × 38, and the last parcel has one sheaf of Cornflower's.
  expect remark(tab).contains("that's −95 from the harvest and +18 from the play left.")
}

test "all through a game, the remark is about the latest choice that's on the field" {
  set_time_limit(120s)
  start = sudden_stop([], field: each(2, 79), poppy: :farmhand, cornflower: :farmhand)
  tab = open_saved(start)
  tab.set_frame_rate(1)
  loop {
    wait(1s)
    positions = Record { ..start, moves: saved_moves(tab) }.positions()
    chosen_from = positions[..positions.size - 1].last_where(it => it.phase is :choosing(_))
    expect remark(tab).cut(' ').0 == (chosen_from.map(it => it.turn().label) else "")
    if last_of(positions).phase is :over { break }
  }

  tab.type("Move", "1")
  expect remark(tab) == ""
}

test "the hint advises on a lift, with its figure" {
  tab = open_saved(full_harvest(stuck_in_north))
  expect hinted(tab) == "Lift east"
  expect remark(tab)
    == "The pilot calls down: Lift east. The dots show how the play may go, which looks worth +18 to Poppy's lead. The next best, south-east, comes to −35."
}

test "the computer makes its own lift, which nobody can make for it, and then waits for the chooser" {
  set_time_limit(120s)
  poppy = each(Player.farmhand, Player.neighbor, Player.old_hand)
  tab = open_saved(full_harvest(north_cut, poppy: poppy))
  tab.click("Keep half 2")
  tab.press("c")
  expect headline(tab) == "Poppy is lifting the anchor…" and tab.count(css(".post")) == 0
  wait(3s)
  expect saved_moves(tab) == stuck_in_north + [Move.lift(:east)]
  expect headline(tab) == "Cornflower, steer the anchor"
}

test "the computer waits for a person's lift, and then steers" {
  tab = open_saved(full_harvest(stuck_in_north, cornflower: :farmhand))
  wait(3s)
  tab.click("Lift east")
  expect headline(tab) == "Cornflower is steering…"
  expect becomes_true(5s, () => saved_moves(tab).last() is some(:steer(_)))
}

test "a switch takes away the hint, and the next one goes by the new kind" {
  record = sudden_stop(west_cut)
  tab = open_saved(record)
  tab.set_reduced_motion(true)
  at_rest = colors_by_furrow(tab, record)
  expect hinted(tab) == "Keep half 1" and colors_by_furrow(tab, record) != at_rest
  expect remark(tab).starts_with("The pilot calls down: Poppy can force a win. Keep half 1. ")

  tab.press("k")
  expect tab.count(css(".hinted, .remark p")) == 0 and colors_by_furrow(tab, record) == at_rest
  expect hinted(tab) == "Keep half 2"
  expect remark(tab).contains("that's −20 from the harvest and 0 from the play left.")
}

test "a hint comes back with its position, after a second switch or an undo" {
  tab = open_saved(full_harvest(corner_cut))
  expect hinted(tab) == "Keep half 2"
  advice = remark(tab)
  for (away, back) in [("k", "k"), ("2", "u")] {
    tab.press(away)
    expect tab.count(css(".hinted, .remark p")) == 0
    tab.press(back)
    expect remark(tab) == advice and tab.name_of(css(".hinted")) == "Keep half 2"
  }
}

test "a hint that arrives after a switch isn't shown" {
  tab = open_game(:sudden_stop)
  for key in ["h", "k"] { tab.press(key) }
  wait(1s)
  expect tab.count(css(".hinted, .remark p")) == 0
}

test "the computer chooses by the new kind, even if it had already picked the other half" {
  set_time_limit(120s)
  record = sudden_stop(west_cut, cornflower: :farmhand)
  expect computers_move(record) == :keep(:left)

  // The game is open in two tabs, whose computers both have to stop.
  (second, tab) = (open_page(), open_page())
  save(tab, record)
  is_aiming = each(false, true)
  if is_aiming {
    expect becomes_true(2s, () => tab.count(css(".half-1.picked")) == 1)
  }

  tab.press("k")
  expect tab.count(css(".picked")) == 0 and second.count(css(".picked")) == 0
  wait(3s)
  expect saved_moves(tab) == stuck_in_west and headline(second) == "Poppy, lift the anchor"
}

test "a switch takes away the computer's reason, and play doesn't bring it back" {
  tab = open_saved(sudden_stop(corner_cut, cornflower: :farmhand))
  expect becomes_true(5s, () => headline(tab) == "Poppy, steer the anchor")
  expect remark(tab).starts_with("Cornflower chose the last harvest.")
  tab.press("k")
  expect remark(tab) == ""
  tab.click(css(":nth-child(1 of .post)"))
  expect remark(tab) == ""
}

test "the computer's reason comes back with its kind, even after a step, but not after a reload" {
  tab = open_saved(full_harvest(corner_cut, cornflower: :farmhand))
  expect becomes_true(5s, () => headline(tab) == "Poppy, steer the anchor")
  expect saved_moves(tab) == corner_sold + [Move.steer(:south_east)]
  reason = remark(tab)
  expect reason.contains("that's −60 from the harvest and +19 from the play left.")
  expect reason.contains("The other half comes to −260 and −38")

  tab.press("k")
  expect remark(tab) == ""
  tab.click("Steer south")
  tab.press("k")
  expect remark(tab) == reason
  tab.reload()
  expect remark(tab) == ""
}

test "a refused switch leaves the hint and the computer to make the lift that's due" {
  tab = open_saved(full_harvest(stuck_in_north))
  expect hinted(tab).starts_with("Lift ")
  tab.press("k")
  expect tab.count(css(".hinted")) == 1

  save(tab, full_harvest(stuck_in_north, poppy: :farmhand))
  tab.press("k")
  expect becomes_true(5s, () => headline(tab) == "Cornflower, steer the anchor")
  expect saved_moves(tab).last() is some(:lift(_))
}

// The rest are positions where no other depth from 1 to 12 gives the same step, or the same
// figures.

test "the Farmhand steers by looking 2 steps ahead, the Neighbor 5 and the Old hand 11" {
  set_time_limit(120s)
  east = Move.steer(:east)
  moves: List<Move> = [east, east, :steer(:south_west)]
  expect computers_move(sudden_stop(moves, field: 185, cornflower: :farmhand)) == east
  expect computers_move(sudden_stop([east], field: 37, cornflower: :neighbor))
    == :steer(:north_west)
  expect computers_move(sudden_stop([east], field: 310, cornflower: :old_hand)) == east
}

fn reason_for_choice(field: Int, cornflower: Player, headings: [Heading]) -> Text {
  tab = open_saved(
    sudden_stop(headings.map(it => Move.steer(it)), field: field, cornflower: cornflower)
  )
  expect becomes_true(5s, () => not remark(tab).is_empty())
  reason = remark(tab)
  tab.close()
  reason
}

test "each of them looks just as far before choosing a half" {
  set_time_limit(120s)
  expect reason_for_choice(919, :farmhand, [:north_east, :north, :east, :south, :west])
    .contains("that's +20 from the harvest and −15 from the play left.")
  expect reason_for_choice(722, :neighbor, [:north_east, :north_east, :north])
    .contains("that's −120 from the harvest and +49 from the play left.")
  expect reason_for_choice(429, :old_hand, [:north_east, :north, :west])
    .contains("that's −80 from the harvest and +74 from the play left.")
}

test "the hint looks 8 steps ahead, whoever the rival is" {
  moves: List<Move> = [:steer(:south_east)]
  poppy = each(Player.person, Player.old_hand)
  expect hinted(open_saved(sudden_stop(moves, field: 288, poppy: poppy))).ends_with(" north")
}
