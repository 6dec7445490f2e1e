import test_tabs { becomes_true, css, wait }
import ../helpers { click_all, headline, open_game, open_page, scores }

with test_tabs

test "the computer answers a step, and nobody can move for it meanwhile" {
  tab = open_page()
  tab.click("Steer east")
  expect headline(tab) == "Cornflower is steering…" and tab.count(css(".post")) == 0
  expect becomes_true(5s, () => headline(tab).starts_with("Poppy"))
}

test "a new game drops the move that the computer was about to make" {
  tab = open_page()
  click_all(tab, ["Steer east", "New game"])
  wait(600ms)
  tab.click("Drop the anchor")
  wait(3s)
  expect headline(tab) == "Poppy, steer the anchor" and tab.count(css(".post")) == 3
}

test "two computers play a game to its end" {
  set_time_limit(120s)
  tab = open_game(poppy: "farmhand", cornflower: "neighbor")
  tab.set_frame_rate(1)
  expect becomes_true(5m, () => headline(tab).contains(" wins, "))
  expect tab.texts(css(".purse small")) == ["0 sheaves left", "0 sheaves left"]
  [poppy, _, cornflower] = scores(tab) else panic("there are three figures")
  expect headline(tab) == "Cornflower wins, {cornflower} to {poppy}"
}
