import test_tabs { BrowserTab, css, wait }
import ../helpers { click_all, headline, open_game, open_saved, play_to, saved_moves, scores }
import ../rules/samples { bare_ending, full_harvest, short_game, stuck_in_strip }

with test_tabs

fn finished_game() -> BrowserTab {
  tab = open_game(:sudden_stop)
  play_to(tab, stuck_in_strip)
  tab
}

test "a finished game can be wound back to look at, but not played on from there" {
  tab = finished_game()
  tab.type("Move", "4")
  expect tab.is_visible("This is the field after move 4 of 8.")
  expect scores(tab) == ["80", "19", "20"] and tab.count(css("tbody tr")) == 1
  expect tab.count(css(".post")) == 0 and tab.is_disabled("Hint")
  tab.type("Move", "8")
  expect headline(tab) == "Cornflower wins, 570 to 345"
}

test "a replay runs to the end, and an undo in the middle of one goes back to the real game" {
  set_time_limit(120s)
  tab = finished_game()
  tab.click("Replay")
  expect scores(tab) == ["0", "20", "0"]
  wait(4s)
  expect headline(tab) == "Cornflower wins, 570 to 345"

  click_all(tab, ["Replay", "Undo", "Keep half 1"])
  wait(1s)
  expect headline(tab) == "Cornflower wins, 570 to 345"
}

test "a paused replay stays at its move and goes on from there, and the left arrow steps back" {
  set_time_limit(120s)
  tab = open_saved(full_harvest(bare_ending))
  tab.click("Replay")
  wait(1s)
  tab.click("Pause")
  wait(10s)
  expect tab.is_visible("This is the field after move 2 of 7.")
  tab.click("Replay")
  wait(500ms)
  expect tab.is_visible("This is the field after move 3 of 7.")
  wait(2s)
  expect headline(tab) == "Cornflower wins, 590 to 325"

  tab.press_in("Move", "left")
  expect tab.is_visible("This is the field after move 6 of 7.")
    and scores(tab) == ["40", "19", "20"]
  expect saved_moves(tab) == bare_ending
}

test "the replay shows a lift as a move of its own" {
  tab = open_saved(full_harvest(short_game))
  tab.type("Move", "3")
  expect tab.name_of(css("canvas")).contains("0 east and 1 south") and tab.count(css(".post")) == 0
  tab.type("Move", "4")
  expect tab.name_of(css("canvas")).contains("0 east and 2 south")
  expect tab.is_visible("This is the field after move 4 of 6.")
}
