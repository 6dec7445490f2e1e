// Where things are in the picture, in units that the canvas scales to fit the screen.
import ../rules/grid { Post, Side, Wedge, columns, rows, wedge_at }

pub const width = 800.0
pub const height = 850.0
pub const square = 100.0

pub const field_left = 50.0
pub const field_top = 204.0
pub const field_width = square * F64(columns)
pub const field_height = square * F64(rows)

pub data Point { x: F64 = 0.0, y: F64 = 0.0 }
pub Point is vector

pub fn point(x: F64, y: F64) -> Point { Point { x, y } }

pub fn Point.length(self) -> F64 { (@x * @x + @y * @y).sqrt() }

pub fn Point.part_way_to(self, end: Point, share: F64) -> Point { self + (end - self) * share }

pub fn post_point(post: Post) -> Point {
  point(field_left + square * F64(post.x), field_top + square * F64(post.y))
}

pub fn square_center(wedge: Wedge) -> Point {
  post_point(wedge.corner(0)).part_way_to(post_point(wedge.corner(2)), 0.5)
}

// This is the center of the largest circle that fits in the wedge, so a furrow never hits a sheaf.
pub fn wedge_center(wedge: Wedge) -> Point {
  square_center(wedge) + point(F64(wedge.side.dx), F64(wedge.side.dy)) * (0.293 * square)
}

pub fn wedge_under(at: Point) -> Wedge? {
  (x, y) = ((at.x - field_left) / square, (at.y - field_top) / square)
  (across, down) = (x - x.floor() - 0.5, y - y.floor() - 0.5)
  side: Side = if across.abs() > down.abs() {
    if across > 0.0 { :east } else { :west }
  } else {
    if down > 0.0 { :south } else { :north }
  }

  wedge_at(try x.floor().to_int(), try y.floor().to_int(), side)
}
