import test_tabs { css, wait }
import ../helpers { click_all, color_at, open_game, play_to, scores }
import ../picture/layout { point }
import ../rules/samples { corner_sold, stuck_in_strip }

with test_tabs

test "the ledger has each sale, newest first, and adds up to the scores" {
  tab = open_game(:sudden_stop)
  play_to(tab, stuck_in_strip)
  expect tab.texts(css("tbody td")) == [
    "Nobody", "1 × 18 = 18", "1 × 18 = 18",
    "Cornflower", "13 × 19 = 247", "14 × 38 = 532",
    "Poppy", "2 × 40 = 80", "1 × 20 = 20",
  ]
  expect scores(tab) == ["345", "3", "570"]
}

test "bare land isn't a sale, and pointing at a sale lights up its own patch" {
  set_time_limit(120s)
  tab = open_game(:sudden_stop)
  click_all(tab, ["Steer east", "Steer north", "Cut south-west", "Keep half 2"])
  expect tab.count(css(".ledger")) == 0 and scores(tab) == ["0", "20", "0"]
  click_all(tab, ["Steer south-east", "Cut west", "Keep half 1"])
  expect tab.texts(css("tbody td")) == ["Poppy", "–", "1 × 20 = 20"]

  (bare_edge, sold_edge) = (point(120.0, 434.0), point(100.0, 604.0))
  tab.hover(css("tbody tr"))
  wait(3s)
  expect color_at(tab, sold_edge) == (255, 255, 255) and color_at(tab, bare_edge) != (255, 255, 255)

  // The ledger goes from under the pointer, and the patch mustn't come back lit.
  tab.press("u")
  tab.press("1")
  tab.hover(css("h1"))
  wait(1s)
  expect color_at(tab, sold_edge) != (255, 255, 255)
}

test "Tab goes on from the ledger to a sale, and lights up its patch until it moves on" {
  tab = open_game(:sudden_stop)
  play_to(tab, corner_sold)
  edge = point(250.0, 254.0)
  tab.press_in(css(".ledger"), "tab")
  wait(1s)
  expect color_at(tab, edge) == (255, 255, 255)
  tab.press("tab")
  wait(1s)
  expect color_at(tab, edge) != (255, 255, 255)
}
