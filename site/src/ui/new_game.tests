import test_tabs { BrowserTab, css }
import ../helpers {
  click_all, cut_corner, headline, open_game, open_page, saved_moves, scores, storage_key,
}
import ../rules/game { Move }

with test_tabs

test "a game can't be started without a field's number, and cancelling keeps the old one" {
  tab = open_game()
  cut_corner(tab)
  click_all(tab, ["Keep half 2", "New game"])
  for number in ["", "0", "10000", "wheat"] {
    tab.type("Field number", number)
    expect tab.is_disabled("Drop the anchor")
  }

  tab.click("Cancel")
  expect scores(tab) == ["80", "19", "20"]
}

test "a new game starts afresh, with the same players unless they're changed" {
  tab = open_game()
  cut_corner(tab)
  click_all(tab, ["Keep half 2", "New game"])
  expect tab.value(css("select[name=cornflower]")) == "person"
  click_all(tab, ["Drop the anchor", "Steer east"])
  expect scores(tab) == ["0", "20", "0"] and headline(tab) == "Cornflower, steer the anchor"
}

fn billing(tab: BrowserTab) -> Text { tab.texts(css(".masthead p")).join("") }

fn chosen_kinds(tab: BrowserTab) -> List<Kind> {
  Kind.all.filter(kind => tab.is_checked(css("input[value={kind.name}]")))
}

test "a first visit gets Full harvest, and still has it once a move is saved" {
  tab = open_page()
  expect billing(tab) == "Field 1 · Full harvest Switch · You are Poppy, against the Farmhand"
  tab.click("Steer east")
  tab.reload()
  expect billing(tab).starts_with("Field 1 · Full harvest Switch · ")
  tab.click("New game")
  expect chosen_kinds(tab) == [Kind.full_harvest]
}

test "each kind is explained, plays by its own rules, and is what the form next opens on" {
  set_time_limit(120s)
  tab = open_game()
  cards = [
    (Kind.full_harvest, "Poppy would lift the anchor, with 4 posts to pick from."),
    (Kind.sudden_stop, "Ends the game. Poppy wins, 325 to 305."),
  ]
  tab.click("New game")
  for (kind, card) in cards {
    tab.click(css("label small", text: words.explanation(kind)))
    tab.type("Field number", "1")
    click_all(tab, ["Drop the anchor", "Steer north-east", "Steer north", "Cut south-west"])
    expect billing(tab) == "Field 1 · {kind.label} Switch · Two people, taking turns"
    expect tab.texts(css(".half-2 .play-left")) == [card]
    tab.click("New game")
    expect chosen_kinds(tab) == [kind]
  }
}

test "a game that was saved before there were kinds opens as Sudden stop" {
  tab = open_page()
  moves = `[{"steer":"north_east"},{"steer":"north"},{"steer":"south_west"},{"keep":"right"}]`
  tab.store(
    :local,
    storage_key,
    `{"field":1,"poppy":"person","cornflower":"person","moves":` + moves + "}",
  )
  tab.reload()
  expect billing(tab) == "Field 1 · Sudden stop Switch · Two people, taking turns"
  expect headline(tab) == "Poppy wins, 325 to 305"
  tab.click("New game")
  expect chosen_kinds(tab) == [Kind.sudden_stop]
}

fn warns(tab: BrowserTab) -> Bool { tab.is_visible("The game in play will be lost.") }

test "N and then Enter keeps a game that's in play, and it takes the other button to lose it" {
  tab = open_game()
  for key in ["d", "n"] { tab.press(key) }
  expect warns(tab) and tab.is_focused("Cancel")
  tab.press("enter")
  expect tab.count(css("dialog")) == 0 and headline(tab) == "Cornflower, steer the anchor"
  expect saved_moves(tab) == [Move.steer(:east)]

  tab.press("n")
  tab.click("Drop the anchor")
  expect headline(tab) == "Poppy, steer the anchor" and saved_moves(tab) == []
}
