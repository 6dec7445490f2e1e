import test_tabs { BrowserTab, css, wait }
import ../helpers {
  headline, open_game, open_page, open_saved, play_to, point_under, save, saved_moves, scores,
  shown_kind,
}
import ../picture/layout { point }
import ../rules/samples { corner_cut, full_harvest, lifted_east, stuck_in_west, sudden_stop }

with test_tabs

test "a game can be played from the keyboard, and a key for an illegal move does nothing" {
  tab = open_game(:sudden_stop)
  for key in ["a", "w", "1", "e", "z", "e", "up", "d", "2"] { tab.press(key) }
  expect scores(tab) == ["80", "19", "20"]
  tab.press("u")
  expect headline(tab) == "Cornflower, which half stays in play?"
}

test "the letters lie round S as their headings do" {
  for heading in Heading.all {
    key = ["qwe", "asd", "zxc"][heading.dy + 1][heading.dx + 1]
    expect letter_for(heading) == "{Char(key)}"
  }
}

test "each compass point's button, letter and arrow key lead that way on the screen" {
  set_time_limit(120s)
  ways = [
    ("north-west", -1, -1, "q"), ("north", 0, -1, "w up"), ("north-east", 1, -1, "e"),
    ("west", -1, 0, "a left"), ("east", 1, 0, "d right"), ("south-west", -1, 1, "z"),
    ("south", 0, 1, "x down"), ("south-east", 1, 1, "c"),
  ]
  tab = open_page()
  for (name, across, down, keys) in ways {
    // The anchor comes to the post at (3, 3) by a way that leaves this one open.
    moves: List<Move> = if down < 0 {
      [:steer(:south_east), :steer(:east), :steer(:east), :steer(:north)]
    } else {
      [:steer(:north_east), :steer(:east), :steer(:east), :steer(:south)]
    }

    for key in keys.split(' ') {
      save(tab, sudden_stop(moves))
      post = point(350.0, 504.0) + point(F64(across), F64(down)) * 100.0
      expect (point_under(tab, "Steer {name}") - post).length() < 1.0
      tab.press(key)
      expect tab.name_of(css("canvas")).contains("{3 + across} east and {3 + down} south")
    }
  }
}

test "a lift's button lies over its post, and works by the steering keys and by Tab" {
  set_time_limit(120s)
  ways: List<(Heading, Text)> = [
    (:north, "w up"), (:north_east, "e"), (:east, "d right"), (:south, "x down"),
  ]
  tab = open_saved(full_harvest(stuck_in_west))
  for key in ["c", "a", "q", "z", "1", "2"] { tab.press(key) }
  expect saved_moves(tab) == stuck_in_west

  // The kind's switch comes first.
  for key in ["tab", "tab", "tab", "enter"] { tab.press(key) }
  expect saved_moves(tab) == stuck_in_west + [Move.lift(:north_east)]

  for (heading, keys) in ways {
    for key in keys.split(' ') {
      save(tab, full_harvest(stuck_in_west))
      post = point(50.0, 404.0) + point(F64(heading.dx), F64(heading.dy)) * 100.0
      expect (point_under(tab, "Lift {heading.label}") - post).length() < 1.0
      tab.press(key)
      expect saved_moves(tab) == stuck_in_west + [Move.lift(heading)]
    }
  }
}

test "keys don't move for the computer" {
  tab = open_page()
  for key in ["d", "d", "d"] { tab.press(key) }
  expect headline(tab) == "Cornflower is steering…"
  tab.press("u")
  expect tab.count(css(".post")) == 3
}

test "keys don't play behind the rules" {
  tab = open_game(:sudden_stop)
  tab.press("?")
  expect tab.is_visible("How to play")
  tab.press("d")
  tab.click("Back to the field")
  expect not tab.is_visible("How to play") and tab.is_disabled("Undo")
}

test "the rules explain lifts, both kinds of game and the switch" {
  tab = open_page()
  tab.press("?")
  for words in [
    "Full harvest. A stuck anchor is lifted",
    "Sudden stop. A stuck anchor ends",
    "The cutter must lift",
    "To switch this game to the other kind",
    "A game with a lift, made or due, can't become Sudden stop",
    "A Sudden stop game that a stuck anchor has ended can't become Full harvest",
    "Where a person plays, Undo",
    "Between two computers, start a New game",
  ] {
    expect tab.has_text(css("dialog"), words)
  }

  expect tab.texts(css(".shortcuts dt")).find("Switch kind") is some(row)
    and tab.texts(css(".shortcuts dd"))[row] == "K"
}

fn hold(tab: BrowserTab, key: Str) {
  tab.key_down(key)
  for _ in 0..3 {
    wait(1s)
    tab.key_repeat(key)
  }

  tab.key_up(key)
}

test "holding U takes back one move, and not the whole game" {
  tab = open_game(:sudden_stop)
  play_to(tab, corner_cut)
  hold(tab, "u")
  expect saved_moves(tab).size == 2
}

test "holding K switches the kind once" {
  tab = open_game(:sudden_stop)
  hold(tab, "k")
  expect shown_kind(tab) == "Full harvest"
}

test "holding a key for a lift doesn't take the rival's step too" {
  tab = open_saved(full_harvest(stuck_in_west))
  hold(tab, "d")
  expect saved_moves(tab) == lifted_east
}

test "holding any key plays just as tapping it does, against a friend or the computer" {
  set_time_limit(5m)
  keys = Heading.all.map(letter_for) + ["up", "right", "down", "left", "1", "2", "u"]
  moves: List<Move> = [:steer(:east), :steer(:east), :steer(:north_east), :steer(:south_east)]
  start = sudden_stop(moves, cornflower: each(:person, :farmhand))
  tab = open_saved(start)
  tab.set_frame_rate(1)
  for key in keys {
    save(tab, start)
    tab.press(key)
    wait(3s)
    tapped = saved_moves(tab)
    save(tab, start)
    hold(tab, key)
    expect saved_moves(tab) == tapped
  }
}
