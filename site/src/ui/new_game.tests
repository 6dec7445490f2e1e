import test_tabs { BrowserTab, becomes_true, css }
import ../helpers {
  billing, chosen_kinds, click_all, headline, open_game, open_page, open_saved, play_to, save,
  saved_moves, scores, windows,
}
import ../rules/game { Move }
import ../rules/samples { corner_sold, full_harvest, short_game, sudden_stop, west_cut }

with test_tabs

test "a game can't be started without a field's number, and cancelling keeps the old one" {
  tab = open_game(:sudden_stop)
  play_to(tab, corner_sold)
  tab.click("New game")
  for number in ["", "0", "10000", "wheat"] {
    tab.type("Field number", number)
    expect tab.is_disabled("Drop the anchor")
  }

  tab.click("Cancel")
  expect scores(tab) == ["80", "19", "20"]
}

test "a new game starts afresh, with the same players unless they're changed" {
  tab = open_game(:sudden_stop)
  play_to(tab, corner_sold)
  tab.click("New game")
  expect tab.value(css("select[name=cornflower]")) == "person"
  click_all(tab, ["Drop the anchor", "Steer east"])
  expect scores(tab) == ["0", "20", "0"] and headline(tab) == "Cornflower, steer the anchor"
}

test "a first visit gets Full harvest, and still has it once a move is saved" {
  tab = open_page()
  expect billing(tab) == "Field 1 · Full harvest Switch · You are Poppy, against the Farmhand"
  tab.click("Steer east")
  tab.reload()
  expect billing(tab).starts_with("Field 1 · Full harvest Switch · ")
  tab.click("New game")
  expect chosen_kinds(tab) == [Kind.full_harvest]
}

test "each kind is explained, plays by its own rules, and is what the form next opens on" {
  set_time_limit(120s)
  tab = open_game(:sudden_stop)
  cards = [
    (Kind.full_harvest, "Poppy would lift the anchor, with 4 posts to pick from."),
    (Kind.sudden_stop, "Ends the game. Poppy wins, 325 to 305."),
  ]
  tab.click("New game")
  for (kind, card) in cards {
    tab.click(css("label small", text: words.explanation(kind)))
    tab.type("Field number", "1")
    tab.click("Drop the anchor")
    play_to(tab, west_cut)
    expect billing(tab) == "Field 1 · {kind.label} Switch · Two people, taking turns"
    expect tab.texts(css(".half-2 .play-left")) == [card]
    tab.click("New game")
    expect chosen_kinds(tab) == [kind]
  }
}

fn warns(tab: BrowserTab) -> Bool { tab.is_visible("The game in play will be lost.") }

test "N and then Enter keeps a game that's in play, and it takes the other button to lose it" {
  tab = open_game(:sudden_stop)
  for key in ["d", "n"] { tab.press(key) }
  expect warns(tab) and tab.is_focused("Cancel")
  tab.press("enter")
  expect tab.count(css("dialog")) == 0 and headline(tab) == "Cornflower, steer the anchor"
  expect saved_moves(tab) == [Move.steer(:east)]

  tab.press("n")
  tab.click("Drop the anchor")
  expect headline(tab) == "Poppy, steer the anchor" and saved_moves(tab) == []
}

test "at each move of a game, however the form is opened, it warns just if there's play to lose" {
  set_time_limit(120s)
  is_click = each(false, true)
  tab = open_page()
  for count in 0..=short_game.size {
    is_in_play = 0 < count < short_game.size
    save(tab, full_harvest(short_game[..count]))

    // A finished game stays finished while it's wound back.
    if count == short_game.size { tab.type("Move", "2") }
    if is_click { tab.click("New game") } else { tab.press("n") }
    expect warns(tab) == is_in_play and tab.is_focused("Cancel") == is_in_play
    tab.press("enter")
    expect tab.count(css("dialog")) == 0
    expect saved_moves(tab) == short_game[..if is_in_play { count } else { 0 }]
    expect billing(tab).starts_with("Field 1 ") == is_in_play
  }
}

test "the warning comes if the computer moves behind the form, and leaves the focus alone" {
  tab = open_saved(sudden_stop([], poppy: :farmhand))
  tab.press("n")
  tab.focus("Field number")
  expect not warns(tab)
  expect becomes_true(5s, () => warns(tab))
  expect tab.is_focused("Field number")
}

test "the warning is in view beside the buttons in any window" {
  set_time_limit(120s)
  tab = open_saved(full_harvest([:steer(:east)]))
  tab.set_reduced_motion(true)
  for (width, height) in windows {
    tab.resize(width, height)
    tab.press("n")
    expect warns(tab) and not tab.overflows_horizontally(css("dialog"))
    form = tab.bounding_box(css("dialog"))
    for box in [tab.bounding_box(css(".warning")), tab.bounding_box("Cancel")] {
      expect box.y >= form.y and box.y + box.height <= form.y + form.height
    }

    tab.press("escape")
  }
}
