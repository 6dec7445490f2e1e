// What the page makes of a save that today's page didn't write.
import test_tabs { BrowserTab, css }
import ../helpers {
  billing, chosen_kinds, click_all, click_switch, headline, open_page, open_saved_text, post_labels,
  saved_moves, scores, shown_kind,
}
import ../rules/game { Kind, Move }
import ../rules/samples { corner_cut, lifted_east, stuck_in_west, sudden_stop }
import ../rules/save { old_save, text_of }

with test_tabs

// Opens a save from before there were kinds, whose moves are given as JSON.
fn open_without_kind(moves: Str) -> BrowserTab {
  open_saved_text(`{"field":1,"poppy":"person","cornflower":"person","moves":` + moves + "}")
}

test "a game that was saved before there were kinds opens as Sudden stop" {
  moves = `[{"steer":"north_east"},{"steer":"north"},{"steer":"south_west"},{"keep":"right"}]`
  tab = open_without_kind(moves)
  expect billing(tab) == "Field 1 · Sudden stop Switch · Two people, taking turns"
  expect headline(tab) == "Poppy wins, 325 to 305"
  tab.click("New game")
  expect chosen_kinds(tab) == [Kind.sudden_stop]
}

fn expect_triangle_sold(tab: BrowserTab, kind: Str) {
  expect shown_kind(tab) == kind and scores(tab) == ["20", "19", "0"]
  expect headline(tab) == "Poppy, steer the anchor" and tab.count(css("tbody tr")) == 1
  expect post_labels(tab) == ["Cut north-east", "Steer east"]
}

test "an old save's switch lasts through a reload, a second tab, New game and an undo" {
  set_time_limit(120s)
  moves = `[{"steer":"north_east"},{"steer":"north_west"},{"keep":"right"}]`
  (tab, second) = (open_without_kind(moves), open_page())
  expect_triangle_sold(tab, "Sudden stop")
  click_switch(tab)
  for it in [tab, second] { expect_triangle_sold(it, "Full harvest") }
  tab.reload()
  expect_triangle_sold(tab, "Full harvest")

  tab.click("New game")
  expect tab.is_checked(css("input[value=full_harvest]"))
  click_all(tab, ["Cancel", "Undo"])
  expect headline(tab) == "Poppy, which half stays in play?" and shown_kind(tab) == "Full harvest"
}

// Opens a game that was switched to Sudden stop, back when one with a lift could be.
fn open_old_switch(moves: List<Move>, in_other_kind: List<Int>) -> BrowserTab {
  open_saved_text(old_save(sudden_stop(moves), in_other_kind))
}

test "a Sudden stop save with a lift that's due opens as Full harvest" {
  tab = open_old_switch(stuck_in_west, [0, 1, 2, 3])
  expect shown_kind(tab) == "Full harvest" and scores(tab) == ["40", "19", "20"]
  expect headline(tab) == "Poppy, lift the anchor"
  expect post_labels(tab) == ["Lift north", "Lift north-east", "Lift east", "Lift south"]
}

test "a Sudden stop save that ended after a lift opens as Full harvest, with another lift due" {
  moves = lifted_east + [Move.steer(:north_east), :steer(:north_west), :keep(:right)]
  tab = open_old_switch(moves, [0, 1, 2, 3, 4])
  for _ in 0..2 {
    expect shown_kind(tab) == "Full harvest" and scores(tab) == ["40", "19", "20"]
    expect headline(tab) == "Poppy, lift the anchor"
    expect post_labels(tab) == ["Lift east", "Lift south-east"]
    tab.reload()
  }

  tab.click("Lift east")
  expect saved_moves(tab) == moves + [Move.lift(:east)]
}

test "a save that was switched before its last choice stays a Sudden stop game that's over" {
  tab = open_old_switch(stuck_in_west, [0, 1, 2])
  expect shown_kind(tab) == "Sudden stop" and headline(tab) == "Poppy wins, 325 to 305"
}

test "a save that's cut off, or names a field that there isn't, opens as a first visit's game" {
  text = text_of(sudden_stop(corner_cut, field: 9999))
  tab = open_saved_text(each(Text(text[..text.size / 2]), text.replace("9999", "10000")))
  expect billing(tab) == "Field 1 · Full harvest Switch · You are Poppy, against the Farmhand"
  expect tab.name_of(css("canvas")).contains("0 east and 3 south") and tab.is_disabled("Undo")
  expect post_labels(tab) == ["Steer north-east", "Steer east", "Steer south-east"]
}
