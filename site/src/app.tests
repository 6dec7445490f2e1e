import test_tabs { BrowserTab, TestColor, css, open_tab, wait }
import ./picture/layout { Point, point, wedge_center }
import ./rules/sowing { sow }

with test_tabs

// The canvas's color at a point of the picture.
fn color_at(tab: BrowserTab, at: Point) -> TestColor {
  scale = tab.bounding_box(css("canvas")).width / 800.0
  tab.color_at(css("canvas"), at.x * scale, at.y * scale)
}

test "every sheaf is drawn where it stands, in its farmer's color" {
  tab = open_tab("/")
  wait(100ms)
  for sheaf in sow(1) {
    color = color_at(tab, wedge_center(sheaf.wedge) + point(-10.0, 4.0))
    expect (color.r, color.g, color.b)
      == if sheaf.owner == :poppy { (196, 52, 40) } else { (44, 88, 178) }
  }
}
