import test_tabs { BrowserTab, TestColor, css, open_tab, wait }
import ./picture/layout { Point, point, wedge_center }
import ./rules/sowing { sow }

with test_tabs

// The canvas's color at a point of the picture.
fn color_at(tab: BrowserTab, at: Point) -> TestColor {
  scale = tab.bounding_box(css("canvas")).width / 800.0
  tab.color_at(css("canvas"), at.x * scale, at.y * scale)
}

test "every sheaf is drawn where it stands, in its farmer's color" {
  tab = open_tab("/")
  wait(100ms)
  for sheaf in sow(1) {
    color = color_at(tab, wedge_center(sheaf.wedge) + point(-10.0, 4.0))
    expect (color.r, color.g, color.b)
      == if sheaf.owner == :poppy { (196, 52, 40) } else { (44, 88, 178) }
  }
}

fn is_plowed(tab: BrowserTab, at: Point) -> Bool {
  color = color_at(tab, at)
  (color.r, color.g, color.b) == (69, 42, 20)
}

test "steering plows a furrow, which can't be retraced or crossed" {
  tab = open_tab("/")
  tab.set_frame_rate(2)
  expect tab.count(css(".post")) == 3
  tab.click("Steer north-east")
  tab.click("Steer south")
  wait(2s)
  expect is_plowed(tab, point(100.0, 454.0)) and not is_plowed(tab, point(100.0, 504.0))
  expect tab.is_visible("Cut west") and tab.is_visible("Steer east")
  expect tab.count(css(".post")) == 6
  expect not tab.is_visible("Steer north") and not tab.is_visible("Cut north-west")
}
