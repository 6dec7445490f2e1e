import test_tabs { becomes_true, css, wait }
import ../helpers { click_all, cut_corner, headline, open_game, open_page, save, scores }
import ../rules/game { Move }

with test_tabs

test "the computer answers a step, and nobody can move for it meanwhile" {
  tab = open_page()
  tab.click("Steer east")
  expect headline(tab) == "Cornflower is steering…" and tab.count(css(".post")) == 0
  expect becomes_true(5s, () => headline(tab).starts_with("Poppy"))
}

test "a new game drops the move that the computer was about to make" {
  tab = open_page()
  click_all(tab, ["Steer east", "New game"])
  wait(600ms)
  tab.click("Drop the anchor")
  wait(3s)
  expect headline(tab) == "Poppy, steer the anchor" and tab.count(css(".post")) == 3
}

test "two computers play a game to its end" {
  set_time_limit(120s)
  tab = open_game(poppy: "farmhand", cornflower: "neighbor")
  tab.set_frame_rate(1)
  expect becomes_true(5m, () => headline(tab).contains(" wins, "))
  expect tab.texts(css(".purse small")) == ["0 sheaves left", "0 sheaves left"]
  [poppy, _, cornflower] = scores(tab) else panic("there are three figures")
  expect headline(tab) == "Cornflower wins, {cornflower} to {poppy}"
}

test "the computer keeps the better half, says why, and takes that back with an undo" {
  tab = open_page()
  moves: List<Move> = [:steer(:north_east), :steer(:north_east)]
  save(tab, Record { moves })
  tab.click("Cut north")
  expect tab.is_disabled("Keep half 1") and tab.is_disabled("Hint")
  expect becomes_true(3s, () => scores(tab) == ["80", "19", "20"])

  // The harvest is 20 less 80. Cornflower's next step leaves Poppy no cut worth making, so the play
  // left is one more sheaf at 19. In half 1 it's 300 less 560.
  expect tab.has_text(css(".remark"), "that's −60 from the harvest and +19 from the play left.")
  expect tab.has_text(css(".remark"), "The other half comes to −260 and")
  tab.click("Undo")
  expect tab.count(css(".remark p")) == 0
}

test "a hint marks a move, and goes when any move is made" {
  tab = open_game()
  cut_corner(tab)
  tab.click("Hint")
  wait(1s)
  expect tab.has_text(
    css(".remark"),
    "Keep half 2. For Cornflower's lead, that's −60 from the harvest",
  )
  expect tab.attribute(css(".hinted"), "aria-label") == "Keep half 2"
  tab.click("Keep half 1")
  expect tab.count(css(".hinted, .remark p")) == 0
}

test "a hint that arrives after the move isn't shown" {
  tab = open_game()
  click_all(tab, ["Hint", "Steer east"])
  wait(1s)
  expect tab.count(css(".hinted, .remark p")) == 0
}
