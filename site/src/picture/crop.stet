// The standing wheat, the posts and the sheaves.
import browser
import ../rules/grid { Post, columns, rows }
import ../rules/harvest { Farmer, Sheaf }
import ../rules/parcel { Parcel }
import ./layout {
  Point, field_height, field_left, field_top, field_width, point, post_point, wedge_center,
  wedge_under,
}
import ./paint {
  Pen, add_circle, add_line, color_of, cream, fill, line, noise, oval, placed, stroke,
}

const stalks_across = 46
const stalks_down = 30

// Stalks of one shade are drawn in one go, which is far quicker than drawing each by itself.
const shades = ["#d5a03c", "#f3d684", "#ebc565"]
const all_stalks = plant_stalks()

fn plant_stalks() -> List<Point> {
  List.filled_by(stalks_across * stalks_down, i => {
    across = (F64(i % stalks_across) + noise(i, 5)) / F64(stalks_across)
    down = (F64(i / stalks_across) + noise(i, 6)) / F64(stalks_down)
    point(
      field_left + across * (field_width - 8.0),
      field_top + 16.0 + down * (field_height - 16.0),
    )
  })
}

pub fn stalks_in(parcel: Parcel) -> List<Point> {
  all_stalks.filter(root => wedge_under(root) is some(wedge) and parcel.has(wedge))
}

pub fn draw_wheat(pen: Pen, stalks: [Point], seconds: F64) {
  pen.fill_style = "#e2b450"
  pen.fill_rect(field_left, field_top, field_width, field_height)
  for shade, color in shades {
    pen.begin_path()
    for root in stalks {
      if shade_of(root) == shade { add_stalk(pen, root, tip_of(root, seconds)) }
    }

    fill(pen, color)
  }
}

// A stalk's shade goes by its place, so that it stays the same as others are harvested.
fn shade_of(root: Point) -> Int { (root.x * 10.0).to_int_clamped(0, 10_000) % shades.size }

// It's a thin kite, which is widest at the ear.
fn add_stalk(pen: Pen, root: Point, tip: Point) {
  ear = root.part_way_to(tip, 0.78)
  add_line(pen, [root, ear - point(2.1, 0.0), tip, ear + point(2.1, 0.0)])
}

// Gusts cross the field from the west, the way that the airship drifts.
fn tip_of(root: Point, seconds: F64) -> Point {
  gust = (root.x * 0.014 + root.y * 0.007 - seconds * 1.3).sin()
  root + point(3.5 + 4.0 * gust, -19.0 + gust)
}

pub fn draw_posts(pen: Pen) {
  pen.begin_path()
  for y in 0..=rows {
    for x in 0..=columns { add_circle(pen, post_point(Post { x, y }), 4.0) }
  }

  stroke(pen, "rgb(255 248 226 / 0.7)", 3.0)
  fill(pen, "#6b4522")
}

pub fn draw_sheaf(pen: Pen, sheaf: Sheaf) {
  draw_sheaf_at(pen, sheaf.owner, wedge_center(sheaf.wedge), 1.0)
}

pub fn draw_sheaf_at(pen: Pen, owner: Farmer, at: Point, scale: F64) {
  placed(pen, at, scale, () => {
    oval(pen, point(1.5, 3.0), 18.0, 17.5, "rgb(70 40 0 / 0.3)")
    trace_badge(pen, owner)
    fill(pen, color_of(owner).css())
    stroke(pen, cream.css(), 1.6)
    draw_bundle(pen)
  })
}

// The farmers' badges differ in shape too, for those who can't tell the colors apart.
pub fn trace_badge(pen: Pen, owner: Farmer) {
  pen.begin_path()
  match owner {
    :poppy => add_circle(pen, Point {}, 17.0)
    :cornflower => pen.round_rect(-15, -15, 30, 30, 7)
  }
}

fn draw_bundle(pen: Pen) {
  waist = point(0.0, 4.0)
  for i in -2..=2 {
    spread = F64(i)
    tip = point(spread * 4.6, -11.0 + spread * spread * 1.1)
    line(pen, [tip, waist + point(spread * 0.7, 0.0), point(spread * 2.4, 11.5)], "#ffe9a8", 1.2)
    line(pen, [tip, tip.part_way_to(waist, 0.3)], "#ffe9a8", 3.2)
  }

  line(pen, [point(-2.6, 4.0), point(2.6, 4.0)], "#ffffff", 2.4)
}
