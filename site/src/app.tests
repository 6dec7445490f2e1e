import test_tabs { BrowserTab, css, open_blank_tab, wait }
import ./helpers {
  click_all, headline, open_game, open_page, open_saved, play_to, post_labels, save, saved_moves,
  scores, windows,
}
import ./rules/game { Kind, Move }
import ./rules/record { Player, Record }
import ./rules/samples {
  bare_ending, corner_cut, corner_sold, full_harvest, long_game, slant_cut, strip_cut,
  stuck_in_triangle, stuck_in_west, sudden_stop, triangle_cut, west_cut,
}

with test_tabs

test "README.md's example plays as it says" {
  tab = open_page()
  for (key, answer) in [("d", Move.steer(:north_east)), ("q", Move.steer(:north))] {
    tab.press(key)
    wait(2s)
    expect saved_moves(tab).last() == answer
  }

  tab.press("2")
  expect tab.texts(css("tbody td")) == ["Cornflower", "1 × 20 = 20", "1 × 40 = 40"]
  expect scores(tab) == ["20", "19", "40"]
}

test "the farmers take turns, and a cut gives the other one a choice" {
  tab = open_game(:sudden_stop)
  expect headline(tab) == "Poppy, steer the anchor" and scores(tab) == ["0", "20", "0"]
  tab.click("Steer north-east")
  expect headline(tab) == "Cornflower, steer the anchor"
  expect tab.texts(css(".purse.up span")) == ["Cornflower"]
  click_all(tab, ["Steer north-east", "Cut north"])
  expect headline(tab) == "Cornflower, which half stays in play?"
  expect tab.count(css(".post")) == 0 and scores(tab) == ["0", "20", "0"]
}

test "each option says what it pays and what it leaves, and then does that" {
  tab = open_game(:sudden_stop)
  play_to(tab, corner_cut)
  expect tab.texts(css(".half-1 .figure")) == ["+560", "+300", "2", "1"]
  expect tab.texts(css(".half-1 small")) == ["Coins now, from half 2", "Sheaves left in half 1"]
  expect tab.texts(css(".half-2 .figure")) == ["+80", "+20", "14", "15"]
  expect tab.texts(css(".play-left")) == ["The anchor has 1 way on.", "The anchor has 1 way on."]

  tab.click("Keep half 2")
  expect scores(tab) == ["80", "19", "20"]
  expect tab.texts(css(".scores small")) == ["14 sheaves left", "38 if you cut", "15 sheaves left"]
  expect headline(tab) == "Cornflower, steer the anchor" and tab.count(css(".post")) == 1
}

test "an option that would end the game says so, with the final score" {
  tab = open_game(:sudden_stop)
  play_to(tab, slant_cut)

  // Half 2 pays 14 × 40 and 14 × 20, and then half 1 pays each farmer 2 × 19.
  expect tab.texts(css(".half-1 .play-left")) == ["Ends the game. Poppy wins, 598 to 318."]
  tab.click("Keep half 1")
  expect headline(tab) == "Poppy wins, 598 to 318" and tab.count(css(".post, .option")) == 0
}

test "a card says who would lift the anchor, who then does, and the chooser steers on" {
  tab = open_saved(full_harvest([]))
  play_to(tab, west_cut)
  expect tab.texts(css(".play-left"))
    == ["The anchor has 1 way on.", "Poppy would lift the anchor, with 4 posts to pick from."]

  tab.click("Keep half 2")
  expect headline(tab) == "Poppy, lift the anchor" and scores(tab) == ["40", "19", "20"]
  expect tab.texts(css(".purse small")) == ["15 sheaves left", "15 sheaves left"]
  expect tab.texts(css(".purse.up span")) == ["Poppy"]
  expect post_labels(tab) == ["Lift north", "Lift north-east", "Lift east", "Lift south"]
  expect tab.count(css(".post .lifts")) == 4

  tab.click("Lift east")
  expect headline(tab) == "Cornflower, steer the anchor" and scores(tab) == ["40", "19", "20"]
  expect post_labels(tab) == ["Steer north-east", "Steer east", "Steer south-east", "Steer south"]
  expect tab.count(css(".post .lifts")) == 0
}

test "a Full harvest game ends in a triangle, and its lift isn't counted as a step" {
  tab = open_saved(full_harvest(triangle_cut))
  expect tab.texts(css(".half-1 .play-left"))
    == ["Cornflower would lift the anchor, with 2 posts to pick from."]
  click_all(tab, ["Keep half 1", "Lift south", "Cut east"])
  expect tab.texts(css(".half-2 .play-left")) == ["Ends the game. Cornflower wins, 640 to 319."]
  tab.click("Keep half 2")
  expect scores(tab) == ["319", "3", "640"] and tab.is_visible("in 3 steps")
  expect tab.texts(css(".prompt p")) == [
    "The anchor had no step left and no post to lift to, so the last sheaf sold at the plain price of 19.",
  ]
}

test "an ending speaks of the last sheaf, or counts them if there are more" {
  tab = open_game(:sudden_stop)
  play_to(tab, stuck_in_triangle)
  expect headline(tab) == "Cornflower wins, 640 to 319"
  expect tab.texts(css(".prompt p"))
    == ["The anchor had no step left, so the last sheaf sold at the plain price of 19."]

  save(tab, sudden_stop(stuck_in_west))
  expect tab.has_text(css(".prompt p"), "so the last parcel's 30 sheaves sold at the plain price")
}

test "a draw is announced on its card and at the end, and highlights neither farmer" {
  tab = open_game(:sudden_stop)
  click_all(tab, ["Steer north-east", "Steer south-east", "Steer south-west", "Cut north-west"])
  expect tab.texts(css(".half-1 .play-left")) == ["Ends the game. A draw, at 320 each."]
  tab.click("Keep half 1")
  expect headline(tab) == "A draw, at 320 each" and tab.count(css(".purse.up")) == 0
  expect tab.texts(css("tbody td")) == ["Nobody", "16 × 20 = 320", "16 × 20 = 320"]
}

test "a game that ends on bare land counts it as a patch, but not as a sale" {
  tab = open_game(:full_harvest)
  play_to(tab, bare_ending)
  expect headline(tab) == "Cornflower wins, 590 to 325"
  expect tab.texts(css(".prompt p")) == ["The last sheaf is in, and the airship drifts on."]
  expect scores(tab) == ["325", "3", "590"] and tab.is_visible("in 4 steps")
  expect tab.count(css("tbody tr")) == 2
}

test "the page fits a phone, a tablet and a small laptop, with a choice and a ledger showing" {
  set_time_limit(120s)
  tab = open_game(:sudden_stop)
  play_to(tab, strip_cut)
  for (width, height) in [(360, 740), (820, 1180), (800, 390), (1280, 620)] {
    tab.resize(width, height)
    expect not tab.overflows_horizontally(css("html"))
    expect not tab.overflows_horizontally(css(".ledger"))
    expect tab.bounding_box(css("canvas")).height <= F64(height)
  }
}

test "a small phone shows all of the toolbar and the ledger" {
  tab = open_game(:sudden_stop)
  play_to(tab, corner_sold)
  tab.resize(320, 568)
  expect not tab.overflows_horizontally(css("html"))
  expect not tab.overflows_horizontally(css(".ledger"))
}

test "at 390 by 800, the field and both cards fit without scrolling" {
  set_time_limit(120s)
  tab = open_blank_tab()
  if each(false, true) { tab.add_touch_screen() }
  tab.resize(390, 800)
  tab.visit("/")

  // These have the longest cards and headline, and two computers have the longest billing.
  for moves in [west_cut, triangle_cut] {
    for kind in Kind.all {
      for player in [Player.person, :farmhand] {
        save(tab, Record { kind, poppy: player, cornflower: player, moves })
        boxes = tab.bounding_boxes(css("h1, .kind-switch, canvas, .option"))
        expect boxes.size == 5 and boxes[2].width == 370.0
        for box in boxes { expect box.y >= 0.0 and box.y + box.height <= 800.0 }
      }
    }
  }
}

test "a phone on its side has room for the posts' buttons" {
  tab = open_game(:sudden_stop)
  tab.set_reduced_motion(true)
  tab.resize(667, 375)
  rings = tab.bounding_boxes(css(".post span"))
  expect not rings[0].overlaps(rings[1])
}

fn expect_to_fit_every_window(tab: BrowserTab, parts: [Str]) {
  for (width, height) in windows {
    tab.resize(width, height)
    cut_off = parts.filter(part => tab.overflows_horizontally(css(part)))
    expect cut_off.map(part => "{part} at {width} by {height}") == []
  }
}

test "nothing is cut off in any window, during a choice, after a long game or in a dialog" {
  set_time_limit(120s)
  parts = ["html", ".scores", ".purse", ".toolbar", ".toolbar button", ".ledger", "td", "th"]
  tab = open_game(:sudden_stop)
  play_to(tab, strip_cut)
  tab.click("Hint")
  wait(1s)
  expect_to_fit_every_window(tab, parts + [".choice", ".option", ".remark p"])

  // This sale has the widest figures.
  tab.click("Keep half 1")
  expect_to_fit_every_window(tab, parts + [".replay"])
  save(tab, sudden_stop(long_game))
  expect_to_fit_every_window(tab, parts)
  for label in ["Rules", "New game"] {
    tab.click(label)
    expect_to_fit_every_window(tab, ["dialog"])
    tab.press("escape")
  }
}

test "no two posts' buttons overlap in any window" {
  set_time_limit(120s)
  tab = open_saved(each(sudden_stop([:steer(:east)]), full_harvest(stuck_in_west)))
  tab.set_reduced_motion(true)
  for (width, height) in windows {
    tab.resize(width, height)
    rings = tab.bounding_boxes(css(".post span"))
    for ring in rings { expect rings.count(other => other.overlaps(ring)) == 1 }
  }
}

test "the paper reaches the foot of any window, however tall" {
  tab = open_game(:sudden_stop)
  for (width, height) in [(1080, 1920)] + windows {
    tab.resize(width, height)
    expect tab.bounding_box(css("body")).height >= F64(height)
  }
}

test "random clicking never breaks the page" {
  set_time_limit(120s)
  tab = if each(false, true) {
    open_saved(full_harvest(stuck_in_west))
  } else {
    open_game(:sudden_stop)
  }

  tab.run_random_steps(60)
  expect scores(tab).size == 3
}
