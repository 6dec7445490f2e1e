import test_tabs { BrowserTab, becomes_true, css, open_blank_tab, wait }
import ../helpers {
  billing, click_all, click_switch, headline, open_game, open_page, open_saved, play_to,
  post_labels, save, saved_text, scores, shown_kind, windows,
}
import ../rules/record { Player, Record }
import ../rules/samples {
  full_harvest, long_game, short_game, stuck_in_triangle, stuck_in_west, sudden_stop,
  triangle_halved, west_cut,
}

with test_tabs

fn second_card(tab: BrowserTab) -> Text { tab.texts(css(".half-2 .play-left")).join("") }

fn tooltip(tab: BrowserTab) -> Text {
  wait(1s)
  tab.texts(css("[role=tooltip]")).join("")
}

// All that the page says, apart from the kind.
fn game_shown(tab: BrowserTab) -> List<Text> {
  tab.texts(css(".scores, .prompt h2, tbody tr")) + post_labels(tab) + [tab.name_of(css("canvas"))]
}

// What a switch does.

test "the switch says what it does, and works by Tab" {
  tab = open_saved(full_harvest([]))
  tab.press("tab")
  expect tab.is_focused("Full harvest. Switch to Sudden stop")
  expect tooltip(tab).starts_with("Switch to Sudden stop, without starting over")
  tab.press(each("enter", "space"))
  expect tab.is_focused("Sudden stop. Switch to Full harvest")
}

test "K does nothing while New game or Rules is open" {
  tab = open_page()
  tab.click(each("New game", "Rules"))
  tab.press("k")
  expect shown_kind(tab) == "Full harvest"
  tab.click(css("dialog h2"))
  tab.press("k")
  tab.press("escape")
  expect shown_kind(tab) == "Full harvest"
}

test "a switch to Full harvest changes the cards, and the choice then leads to a lift" {
  tab = open_game(:sudden_stop)
  play_to(tab, west_cut)
  expect second_card(tab) == "Ends the game. Poppy wins, 325 to 305."
  click_switch(tab)
  expect shown_kind(tab) == "Full harvest"
  expect headline(tab) == "Cornflower, which half stays in play?"
  expect second_card(tab) == "Poppy would lift the anchor, with 4 posts to pick from."
  tab.click("Keep half 2")
  expect scores(tab) == ["40", "19", "20"] and headline(tab) == "Poppy, lift the anchor"
}

test "K switches to Sudden stop, and the replay has no stop for that" {
  tab = open_saved(full_harvest([]))
  play_to(tab, west_cut)
  tab.press("k")
  expect shown_kind(tab) == "Sudden stop"
  tab.click("Keep half 2")
  expect headline(tab) == "Poppy wins, 325 to 305" and tab.attribute("Move", "max") == "4"
}

test "two switches before any move leave nothing to undo" {
  tab = if each(false, true) { open_page() } else { open_game(:sudden_stop) }
  kind = shown_kind(tab)
  click_switch(tab)
  expect shown_kind(tab) != kind and tab.is_disabled("Undo")
  click_switch(tab)
  expect shown_kind(tab) == kind and tab.is_disabled("Undo")
  expect headline(tab) == "Poppy, steer the anchor"
}

test "K changes nothing but the kind before a lift, and nothing at all after, even with a reload" {
  set_time_limit(120s)
  tab = open_page()
  for count in 2..=short_game.size {
    save(tab, full_harvest(short_game[..count]))
    before = game_shown(tab)
    for kind in [if count == 2 { "Sudden stop" } else { "Full harvest" }, "Full harvest"] {
      tab.press("k")
      expect shown_kind(tab) == kind and game_shown(tab) == before
      tab.reload()
      expect shown_kind(tab) == kind and game_shown(tab) == before
    }
  }
}

test "a replay keeps its place through a switch, and through one that a later lift refuses" {
  tab = open_page()
  for (moves, kind) in [(long_game, "Sudden stop"), (short_game, "Full harvest")] {
    save(tab, full_harvest(moves))
    tab.type("Move", "2")
    before = game_shown(tab)
    click_switch(tab)
    expect shown_kind(tab) == kind and game_shown(tab) == before
    expect tab.is_visible("This is the field after move 2 of {moves.size}.")
  }
}

// When it's refused.

test "a game with a lift, due or made, can't become Sudden stop until its choice is undone" {
  tab = open_saved(full_harvest(stuck_in_west))
  tab.press("k")
  expect shown_kind(tab) == "Full harvest" and scores(tab) == ["40", "19", "20"]
  expect headline(tab) == "Poppy, lift the anchor"
  for step in ["Lift east", "Undo"] {
    tab.click(step)
    tab.press("k")
    expect shown_kind(tab) == "Full harvest"
  }

  tab.click("Undo")
  expect headline(tab) == "Cornflower, which half stays in play?"
  tab.press("k")
  expect shown_kind(tab) == "Sudden stop"
  tab.click("Keep half 2")
  expect headline(tab) == "Poppy wins, 325 to 305"
}

test "a game that Sudden stop cut short says why it can't switch, until that's undone" {
  tab = open_saved(sudden_stop(stuck_in_west))
  expect tab.attribute(css(".kind-switch"), "aria-disabled") == "true"
  tab.hover(css(".kind-switch"))
  expect tooltip(tab) == "It's too late to switch, since a stuck anchor has ended this game"
  for key in ["k", "tab", "enter"] {
    tab.press(key)
    expect shown_kind(tab) == "Sudden stop" and headline(tab) == "Poppy wins, 325 to 305"
  }

  tab.click("Undo")
  click_switch(tab)
  tab.click("Keep half 2")
  expect headline(tab) == "Poppy, lift the anchor"
}

// What a refusal says.

// It only counts in a live region, which is what a screen reader announces.
fn refusal(tab: BrowserTab) -> Text { tab.texts(css("[role=status] .refusal")).join("") }

fn shows_refusal(tab: BrowserTab, window_height: Int) -> Bool {
  box = tab.bounding_box(css(".refusal"))
  box.height > 0.0 and box.y >= 0.0 and box.y + box.height <= F64(window_height)
}

const lift_refusal = "A game with a lift can't become Sudden stop. To switch, Undo the choice that brought the first lift."

test "K says that a game with a lift can't switch, until the next move, and then says it again" {
  tab = open_saved(full_harvest(stuck_in_west))
  expect refusal(tab) == ""
  tab.press("k")
  expect refusal(tab) == lift_refusal
  tab.click("Lift east")
  expect refusal(tab) == ""
  tab.press("k")
  expect refusal(tab) == lift_refusal
}

test "a tap on a phone says that a stuck anchor has ended the game, until that's undone" {
  tab = open_blank_tab()
  tab.add_touch_screen()
  tab.resize(390, 800)
  tab.visit("/")
  save(tab, sudden_stop(stuck_in_triangle))
  expect headline(tab) == "Cornflower wins, 640 to 319"
  tab.tap(css(".kind-switch"))
  expect refusal(tab)
    == "It's too late to switch, since a stuck anchor has ended this game. Undo that ending first."
  expect shows_refusal(tab, 800)

  tab.tap("Undo")
  expect refusal(tab) == ""
  tab.tap(css(".kind-switch"))
  tab.tap("Keep half 1")
  expect shown_kind(tab) == "Full harvest" and scores(tab) == ["300", "19", "640"]
  expect headline(tab) == "Cornflower, lift the anchor"
  expect post_labels(tab) == ["Lift south-east", "Lift south"]
}

test "between two computers, a refusal points to New game and not to Undo" {
  set_time_limit(120s)
  tab = open_game(:sudden_stop, poppy: "farmhand", cornflower: "farmhand")
  expect becomes_true(2m, () => headline(tab) == "Poppy wins, 294 to 293")
  tab.press("k")
  expect refusal(tab)
    == "It's too late to switch, since a stuck anchor has ended this game. For Full harvest, start a New game."
}

test "between two computers, so does the refusal of a finished game with a lift" {
  tab = open_saved(full_harvest(short_game, poppy: :farmhand, cornflower: :neighbor))
  expect billing(tab).ends_with(" · The Farmhand as Poppy, against the Neighbor")
  tab.press("k")
  expect refusal(tab)
    == "A game with a lift can't become Sudden stop. For Sudden stop, start a New game."
}

// These have no lift, one that's due, one that's made, and one in a finished game. The last is cut
// short.
const games_to_switch: List<Record> = [
  full_harvest(west_cut),
  full_harvest(stuck_in_west),
  full_harvest(triangle_halved),
  full_harvest(short_game),
  sudden_stop(stuck_in_west),
]

test "whoever plays, a press either switches or says why not, and what it advises then works" {
  set_time_limit(5m)
  (poppy, cornflower) = (each(Player.person, :farmhand), each(Player.person, :farmhand))
  tab = open_page()
  for game in games_to_switch {
    for is_click in [false, true] {
      save(tab, Record { ..game, poppy, cornflower })
      (shown, saved) = (game_shown(tab), saved_text(tab))
      if is_click { click_switch(tab) } else { tab.press("k") }
      expect game_shown(tab) == shown
      advice = refusal(tab)
      expect advice.is_empty() == (shown_kind(tab) != game.kind.label)
      if advice.is_empty() { continue }

      expect saved_text(tab) == saved
      expect advice.contains("Undo") == [poppy, cornflower].has(:person)
      expect advice.contains("New game") != advice.contains("Undo")
      while refusal(tab).contains("Undo") {
        expect tab.is_enabled("Undo")
        for key in ["u", "k"] { tab.press(key) }
      }

      if advice.contains("New game") {
        click_all(tab, [
          "New game",
          css("input[value={game.kind.other().name}]"),
          "Drop the anchor",
        ])
      }

      expect shown_kind(tab) == game.kind.other().label and refusal(tab) == ""
      wait(1s)
    }
  }
}

// How long a refusal's words stay, and where.

test "a refusal's words outlast a hint, a replay, the dialogs and a second press" {
  set_time_limit(120s)
  is_over = each(false, true)
  tab = open_saved(full_harvest(if is_over { short_game } else { stuck_in_west }))
  tab.press("k")
  tab.click(if is_over { "Replay" } else { "Hint" })
  for key in ["?", "escape", "n", "escape", "k", "a", "tab"] {
    tab.press(key)
    wait(2s)
    expect refusal(tab) == lift_refusal
  }
}

test "a refusal's words go with the computer's move, and with another tab's" {
  set_time_limit(120s)
  tab = open_saved(full_harvest(stuck_in_west, poppy: :farmhand))
  tab.press("k")
  expect refusal(tab) == lift_refusal
  expect becomes_true(5s, () => headline(tab) == "Cornflower, steer the anchor")
  expect refusal(tab) == ""

  tab.press("k")
  expect refusal(tab) == lift_refusal
  second = open_page()
  second.click(css(":nth-child(1 of .post)"))
  expect refusal(tab) == ""
}

test "K brings a refusal's words into view in any window, however far it has scrolled" {
  set_time_limit(120s)
  tab = open_saved(full_harvest(short_game))
  for (width, height) in windows {
    tab.resize(width, height)
    tab.focus("New game")
    tab.press("k")
    expect refusal(tab) == lift_refusal and shows_refusal(tab, height)
    expect not tab.overflows_horizontally(css("html"))
  }
}

test "at 390 by 800, both cards still fit under a refusal's words" {
  tab = open_page()
  tab.resize(390, 800)
  for player in [Player.person, :farmhand] {
    save(tab, full_harvest(triangle_halved, poppy: player, cornflower: player))

    tab.press("k")
    boxes = tab.bounding_boxes(css(".refusal, .option"))
    expect boxes.size == 3
    for box in boxes { expect box.y >= 0.0 and box.y + box.height <= 800.0 }
  }
}
