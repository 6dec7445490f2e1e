import test_tabs { BrowserTab, css, wait }
import ../helpers {
  click_all, click_switch, color_at, colors_by_furrow, earth, headline, open_game, open_page,
  open_saved, play_to, save, saved_moves, saved_text, scores, shown_kind, storage_key,
}
import ../picture/layout { point }
import ../rules/record { Player }
import ../rules/samples {
  before_corner_cut, corner_cut, corner_sold, full_harvest, long_game, stuck_in_corner,
  stuck_in_west, sudden_stop,
}

with test_tabs

test "undo takes back a harvest, and then each step" {
  tab = open_game(:sudden_stop)
  expect tab.is_disabled("Undo")
  play_to(tab, corner_sold)
  tab.click("Undo")
  expect scores(tab) == ["0", "20", "0"] and tab.is_visible("Keep half 1")
  click_all(tab, ["Undo", "Undo", "Undo"])
  expect tab.count(css(".post")) == 3 and tab.is_disabled("Undo")
}

test "undo stops the computer at any point of its turn" {
  set_time_limit(120s)
  tab = open_page()
  tab.click("Steer east")
  wait(each(0ms, 455ms, 600ms, 3s))
  tab.click("Undo")
  wait(3s)
  expect headline(tab) == "Poppy, steer the anchor" and tab.count(css(".post")) == 3
}

test "the computer's opening step can't be undone" {
  tab = open_game(:full_harvest, poppy: "farmhand")
  wait(3s)
  expect saved_moves(tab) == [Move.steer(:east)] and tab.is_disabled("Undo")
  tab.press("u")
  expect saved_moves(tab) == [Move.steer(:east)] and headline(tab) == "Cornflower, steer the anchor"
}

test "a game survives a reload, even in the middle of a choice" {
  tab = open_game(:sudden_stop)
  play_to(tab, corner_cut)
  tab.reload()
  tab.click("Keep half 2")
  expect scores(tab) == ["80", "19", "20"]
}

test "a lift is a move of its own for a second tab, a reload and undo" {
  (tab, second) = (open_saved(full_harvest(stuck_in_west)), open_page())
  expect headline(second) == "Poppy, lift the anchor"
  tab.click("Lift east")
  lifted = tab.screen()
  expect lifted.contains("1 east and 2 south") and second.screen() == lifted
  tab.reload()
  expect tab.screen() == lifted

  tab.click("Undo")
  expect headline(tab) == "Poppy, lift the anchor" and headline(second) == headline(tab)
  tab.click("Undo")
  expect headline(tab) == "Cornflower, which half stays in play?"
}

test "the computer moves only once when the game is open in two tabs" {
  (first, second) = (open_page(), open_page())
  first.click("Steer east")
  wait(5s)
  expect headline(first).starts_with("Poppy") and headline(second) == headline(first)
  expect saved_moves(first).size == 2
}

test "a saved game with an illegal move goes on from just before it" {
  tab = open_page()
  moves: List<Move> = [:steer(:east), :steer(:west), :steer(:north)]
  save(tab, sudden_stop(moves))
  tab.reload()
  expect headline(tab) == "Cornflower, steer the anchor"
  tab.click("Steer east")
  expect headline(tab) == "Poppy, steer the anchor"
}

test "the game can be played when nothing can be saved" {
  tab = open_game(:sudden_stop)
  tab.set_storage_full(true)
  play_to(tab, corner_cut)
  click_all(tab, ["Keep half 1", "Undo", "Keep half 2"])
  expect scores(tab) == ["80", "19", "20"]
}

// Saves a game as another tab would, in the moment before this one is told.
fn save_unheard(tab: BrowserTab, record: Record) {
  tab.store(:local, storage_key, save.text_of(record), is_heard: false)
}

test "an undo doesn't erase a game that another tab has just saved" {
  tab = open_game(:sudden_stop)
  play_to(tab, corner_cut)
  moves: List<Move> = [:steer(:east), :steer(:east), :steer(:east), :steer(:east)]
  save_unheard(tab, sudden_stop(moves, field: 5))
  tab.click("Undo")
  expect saved_moves(tab) == moves
}

test "a replay keeps its place if another tab has just made the same switch" {
  tab = open_saved(sudden_stop(long_game))
  tab.type("Move", "2")
  save_unheard(tab, full_harvest(long_game))
  click_switch(tab)
  expect shown_kind(tab) == "Full harvest" and headline(tab) == "Looking back"
}

test "nothing but a new game replaces one that this tab hasn't shown" {
  set_time_limit(120s)
  newer = sudden_stop([:steer(:east)], field: 5)
  tab = open_page()
  for cornflower in [Player.person, :farmhand] {
    for moves in [[Move.steer(:north_east)], before_corner_cut, corner_cut, stuck_in_corner] {
      for key in ["d", "1", "u", "h", "k"] {
        save(tab, sudden_stop(moves, cornflower: cornflower))
        save_unheard(tab, newer)
        tab.press(key)
        wait(2s)
        expect saved_text(tab) == save.text_of(newer)
      }
    }
  }
}

test "the computer's aim goes when another tab makes its move first" {
  tab = open_saved(sudden_stop([:steer(:east)], cornflower: :farmhand))
  tab.set_frame_rate(20)
  wait(600ms)

  // This is the fifth dot of a step to the north-east, and then of the next one.
  expect color_at(tab, point(184.3, 469.7)) == earth
  save(tab, sudden_stop([:steer(:east), :steer(:north_east)], cornflower: :farmhand))
  wait(500ms)
  expect color_at(tab, point(284.3, 369.7)) != earth
}

// What's marked on the field, which cards are marked, and the page's words.
fn appearance(tab: BrowserTab, shown: Record) -> (List<(Int, Int, Int)>, Int, Text) {
  (colors_by_furrow(tab, shown), tab.count(css(".picked, .hinted")), tab.screen())
}

type Doing = aiming | choosing | hinting | looking_back

test "whatever a tab was doing, a game from another tab looks as it does after a reload" {
  set_time_limit(120s)
  doing = each(Doing.aiming, Doing.choosing, Doing.hinting, Doing.looking_back)
  moves = match doing {
    :aiming | :hinting => [Move.steer(:east)]
    :choosing => corner_cut
    :looking_back => stuck_in_corner
  }

  tab = open_page()
  tab.set_reduced_motion(true)
  for later in [[Move.steer(:east), :steer(:north_east)], corner_cut, stuck_in_corner] {
    is_computers = doing is :aiming | :choosing
    save(tab, sudden_stop(moves, cornflower: if is_computers { :farmhand } else { :person }))
    if doing == :hinting { tab.press("h") }
    if doing == :looking_back { tab.type("Move", "1") }
    wait(if doing == :aiming { 600ms } else { 1s })

    // The other tab takes the game back to its start, and plays on from there.
    newer = sudden_stop(later)
    save(tab, Record { ..newer, moves: [] })
    save(tab, newer)
    shown = appearance(tab, newer)
    tab.reload()
    expect shown == appearance(tab, newer)
  }
}
