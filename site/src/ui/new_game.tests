import test_tabs { css }
import ../helpers { click_all, cut_corner, headline, open_game, scores }

with test_tabs

test "a game can't be started without a field's number, and cancelling keeps the old one" {
  tab = open_game()
  cut_corner(tab)
  click_all(tab, ["Keep half 2", "New game"])
  for number in ["", "0", "10000", "wheat"] {
    tab.type("Field number", number)
    expect tab.is_disabled("Drop the anchor")
  }

  tab.click("Cancel")
  expect scores(tab) == ["80", "19", "20"]
}

test "a new game starts afresh, with the same players unless they're changed" {
  tab = open_game()
  cut_corner(tab)
  click_all(tab, ["Keep half 2", "New game"])
  expect tab.value(css("select[name=cornflower]")) == "person"
  click_all(tab, ["Drop the anchor", "Steer east"])
  expect scores(tab) == ["0", "20", "0"] and headline(tab) == "Cornflower, steer the anchor"
}
