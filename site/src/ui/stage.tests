import test_tabs { BrowserTab, css, open_blank_tab, wait }
import ../helpers {
  click_all, color_at, colors_by_furrow, earth, headline, open_game, open_saved, play_to,
  point_under, save, scores, windows,
}
import ../picture/layout { Point, point, wedge_center }
import ../rules/grid { Wedge }
import ../rules/samples {
  corner_cut, corner_sold, full_harvest, strip_cut, stuck_in_strip, stuck_in_west, sudden_stop,
}
import ../rules/sowing { sow }

with test_tabs

const red = (196, 52, 40)
const blue = (44, 88, 178)

test "every sheaf is drawn where it stands, in its farmer's color" {
  tab = open_game(:sudden_stop)
  wait(1s)
  for sheaf in sow(1) {
    color = color_at(tab, wedge_center(sheaf.wedge) + point(-10.0, 4.0))
    expect color == if sheaf.owner == :poppy { red } else { blue }
  }
}

test "the south of the field is drawn in a window that's 320 pixels wide" {
  tab = open_blank_tab()
  tab.resize(320, 640)
  tab.visit("/")
  wait(100ms)

  poppys_sheaf = wedge_center(Wedge { column: 6, row: 5, side: :north })
  expect color_at(tab, poppys_sheaf + point(-10.0, 4.0)) == red
}

test "steering plows a furrow, which can't be retraced or crossed" {
  tab = open_game(:sudden_stop)
  expect tab.count(css(".post")) == 3
  click_all(tab, ["Steer north-east", "Steer south"])
  wait(2s)
  expect color_at(tab, point(100.0, 454.0)) == earth and color_at(tab, point(100.0, 504.0)) != earth
  expect tab.is_visible("Cut west") and tab.is_visible("Steer east")
  expect tab.count(css(".post")) == 6
  expect not tab.is_visible("Steer north") and not tab.is_visible("Cut north-west")
}

test "no furrow is drawn under a lift, in play or in the replay" {
  set_time_limit(120s)
  (under_lift, next_step) = (point(100.0, 404.0), point(150.0, 454.0))
  tab = open_saved(full_harvest(stuck_in_west))
  wait(1s)
  cloth = color_at(tab, under_lift)
  click_all(tab, ["Lift east", "Steer south", "Cut west", "Keep half 2"])
  wait(4s)
  expect color_at(tab, under_lift) == cloth and color_at(tab, next_step) == earth
  for move in 4..=8 {
    tab.type("Move", "{move}")
    wait(1s)
    expect color_at(tab, under_lift) == cloth and cloth != earth
  }
}

test "pointing at a lift's post, or tabbing to it, shows the rival's steps from there" {
  (east_step, south_step, arc) = (point(200.0, 404.0), point(150.0, 454.0), point(100.0, 379.0))
  tab = open_saved(full_harvest(stuck_in_west))
  if each(true, false) { tab.hover("Lift east") } else { tab.focus("Lift east") }
  wait(1s)
  expect [east_step, south_step, arc].map(at => color_at(tab, at)) == [blue, blue, red]
  tab.hover("Lift north")
  wait(1s)
  expect color_at(tab, east_step) != blue and color_at(tab, point(100.0, 304.0)) == blue
}

// Tells cloth from wheat by its hue, since each has a pattern.
fn ground_at(tab: BrowserTab, at: Point) -> Str {
  (r, g, b) = color_at(tab, at)
  if b > r {
    "blue"
  } else if (r - g).abs() < 10 {
    "linen"
  } else if g - b < 30 {
    "red"
  } else {
    "wheat"
  }
}

// This goes by hue, since a small sheaf's pixels are blended with its rim.
fn expect_every_sheaf_in_place(tab: BrowserTab) {
  wait(1s)
  for sheaf in sow(1) {
    hue = ground_at(tab, wedge_center(sheaf.wedge) + point(-10.0, 4.0))
    expect hue == if sheaf.owner == :poppy { "red" } else { "blue" }
  }
}

test "the whole field is drawn in any window, both as it opens and once it's turned and zoomed" {
  set_time_limit(120s)
  tab = open_blank_tab()
  tab.set_frame_rate(2)
  for (width, height) in windows {
    tab.resize(width, height)
    tab.visit("/")
    expect_every_sheaf_in_place(tab)
    tab.resize(height, width, pixel_ratio: 2.0)
    expect_every_sheaf_in_place(tab)
  }
}

test "a harvest becomes a patch of its cutter's color, and the last parcel is plain linen" {
  tab = open_game(:sudden_stop)
  (corner, middle, south) = (point(90.0, 260.0), point(420.0, 230.0), point(330.0, 620.0))
  play_to(tab, corner_sold)
  wait(2s)
  expect [corner, middle, south].map(at => ground_at(tab, at)) == ["red", "wheat", "wheat"]

  // The sheaf at (0, 1) was Cornflower's, so it leaves a pale button with a blue rim.
  expect color_at(tab, point(129.3, 343.5)) == (255, 248, 226)
  expect color_at(tab, point(129.3, 339.8)) == blue

  play_to(tab, stuck_in_strip)
  wait(2s)
  expect [corner, middle, south].map(at => ground_at(tab, at)) == ["red", "linen", "blue"]
}

fn point_at(tab: BrowserTab, at: Point) {
  scale = tab.bounding_box(css("canvas")).width / 800.0
  tab.point_at(css("canvas"), at.x * scale, at.y * scale)
}

test "the halves are outlined in their options' colors, and a click keeps the one that's clicked" {
  tab = open_game(:sudden_stop)
  play_to(tab, corner_cut)
  point_at(tab, point(400.0, 100.0))
  wait(1s)
  expect color_at(tab, point(243.0, 270.0)) == (15, 123, 108)
  expect color_at(tab, point(257.0, 270.0)) == (123, 63, 160)

  // The sky is in neither half.
  tab.pointer_down()
  tab.pointer_up()
  expect scores(tab) == ["0", "20", "0"]

  point_at(tab, point(90.0, 260.0))
  tab.pointer_down()
  tab.pointer_up()
  expect scores(tab) == ["560", "19", "300"]
}

test "a double click on a post makes the cut, and leaves the choice open" {
  tab = open_game(:sudden_stop)
  click_all(tab, ["Steer north-east", "Steer east", "Steer north"])
  tab.double_click("Cut south-west")
  expect headline(tab) == "Poppy, which half stays in play?"
}

test "a patch that's taken back grows wheat again, and another can take its place" {
  set_time_limit(120s)
  tab = open_game(:sudden_stop)
  (corner, south) = (point(90.0, 260.0), point(330.0, 620.0))
  play_to(tab, corner_sold)
  wait(1s)
  expect [corner, south].map(at => ground_at(tab, at)) == ["red", "wheat"]
  click_all(tab, ["Undo", "Keep half 1"])

  // The harvested sheaves fly over the corner on their way to the barn.
  wait(2s)
  expect [corner, south].map(at => ground_at(tab, at)) == ["wheat", "red"]

  // Another tab can swap one patch for another between two frames.
  save(tab, sudden_stop(corner_sold))
  wait(1s)
  expect [corner, south].map(at => ground_at(tab, at)) == ["red", "wheat"]
}

test "a post's button lies over the post that it steers to" {
  tab = open_game(:sudden_stop)
  expect (point_under(tab, "Steer north-east") - point(150.0, 404.0)).length() < 1.0
}

test "with reduced motion, the picture is still, and a step shows at once" {
  tab = open_game(:sudden_stop)
  tab.set_reduced_motion(true)
  tab.set_frame_rate(20)
  tab.click("Steer east")
  wait(100ms)
  expect color_at(tab, point(120.0, 504.0)) == earth
  row = List.filled_by(12, i => point(360.0 + 5.0 * F64(i), 540.0))
  before = row.map(at => color_at(tab, at))
  wait(400ms)
  expect row.map(at => color_at(tab, at)) == before
}

test "a click on the field can't make the computer's choice for it" {
  tab = open_game(:sudden_stop)
  save(tab, sudden_stop(corner_cut, cornflower: :farmhand))
  point_at(tab, point(90.0, 260.0))
  tab.pointer_down()
  tab.pointer_up()
  expect headline(tab) == "Cornflower is choosing…"
}

test "whatever pointing shows on the field, Tab can show too" {
  set_time_limit(120s)
  record = sudden_stop(each(strip_cut, strip_cut + [Move.keep(:right)]))
  tab = open_saved(record)
  tab.set_reduced_motion(true)
  at_rest = colors_by_furrow(tab, record)

  by_keyboard = List.filled_by(12, _ => {
    tab.press("tab")
    colors_by_furrow(tab, record)
  })

  for selector in [".post", ".option", "tbody tr"] {
    for n in 1..=tab.count(css(selector)) {
      tab.hover(css(":nth-child({n} of {selector})"))
      by_mouse = colors_by_furrow(tab, record)
      expect by_mouse != at_rest and by_keyboard.has(by_mouse)
    }
  }
}
