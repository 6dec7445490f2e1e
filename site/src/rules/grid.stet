// The field's geometry. The anchor goes from post to post, and the land between the posts is made
// of wedges, which are the four triangles that a square's two diagonals divide it into. No step
// can pass through a wedge, so any parcel is a set of them.

pub const columns = 7
pub const rows = 6

type PostX = Int where 0 <= it <= columns
type PostY = Int where 0 <= it <= rows
type Column = Int where 0 <= it < columns
type Row = Int where 0 <= it < rows

// Posts and squares are counted from the north-west corner.
pub data Post { x: PostX, y: PostY }

pub const all_posts: List<Post> = List.filled_by((columns + 1) * (rows + 1), i => Post {
  x: i % (columns + 1),
  y: i / (columns + 1),
})

pub table Side | dx: Int | dy: Int {
  north        | 0       | -1
  east         | 1       | 0
  south        | 0       | 1
  west         | -1      | 0
}

pub data Wedge { column: Column, row: Row, side: Side }

pub table Heading | dx: Int | dy: Int | label: Str {
  north           | 0       | -1      | "north"
  north_east      | 1       | -1      | "north-east"
  east            | 1       | 0       | "east"
  south_east      | 1       | 1       | "south-east"
  south           | 0       | 1       | "south"
  south_west      | -1      | 1       | "south-west"
  west            | -1      | 0       | "west"
  north_west      | -1      | -1      | "north-west"
}

// Where a wedge meets another, and the step that would part them.
pub data Border { from: Post, to: Post, beyond: Wedge }

pub fn Post.toward(self, heading: Heading) -> Post? {
  claim every post: Post {
    (result == post) == (post.x == @x + heading.dx and post.y == @y + heading.dy)
  }

  Post { x: try PostX.of(@x + heading.dx), y: try PostY.of(@y + heading.dy) }
}

pub fn Post.is_next_to(self, other: Post) -> Bool {
  self != other and (@x - other.x).abs() <= 1 and (@y - other.y).abs() <= 1
}

pub fn Post.is_on_hedge(self) -> Bool { @x == 0 or @x == columns or @y == 0 or @y == rows }

// The eight headings lead to the eight nearest posts.
pub proof fn headings_go_all_round(from: Post, to: Post) {
  claim from.is_next_to(to) == any heading in Heading.all { from.toward(heading) == to }
}

// The wedge on the right hand of someone who leaves this post, or none if the hedge is there.
pub fn Post.right_of(self, heading: Heading) -> Wedge? {
  match heading {
    :north => wedge_at(@x, @y - 1, :west)
    :north_east => wedge_at(@x, @y - 1, :south)
    :east => wedge_at(@x, @y, :north)
    :south_east => wedge_at(@x, @y, :west)
    :south => wedge_at(@x - 1, @y, :east)
    :south_west => wedge_at(@x - 1, @y, :north)
    :west => wedge_at(@x - 1, @y - 1, :south)
    :north_west => wedge_at(@x - 1, @y - 1, :east)
  }
}

pub fn Post.left_of(self, heading: Heading) -> Wedge? {
  @right_of(Heading.all[(Int(heading) + 7) % 8])
}

pub fn wedge_at(column: Int, row: Int, side: Side) -> Wedge? {
  Wedge { column: try Column.of(column), row: try Row.of(row), side }
}

pub fn whole_field() -> Set<Wedge> {
  claim every wedge: Wedge { result.has(wedge) }

  var wedges = Set<Wedge>()
  for row in 0..rows {
    for column in 0..columns {
      invariant every wedge: Wedge {
        (wedge.row, wedge.column) >= (row, column) or wedges.has(wedge)
      }

      wedges.add(Wedge { column, row, side: :north })
      wedges.add(Wedge { column, row, side: :east })
      wedges.add(Wedge { column, row, side: :south })
      wedges.add(Wedge { column, row, side: :west })
    }
  }

  wedges
}

fn Side.turned(self, quarters: u8) -> Side { Side.all[(Int(self) + quarters) % 4] }

// The corners of the wedge's square, going clockwise. The wedge's own are 0 and 1.
pub fn Wedge.corner(self, index: u8) -> Post {
  match @side.turned(index) {
    :north => Post { x: @column, y: @row }
    :east => Post { x: @column + 1, y: @row }
    :south => Post { x: @column + 1, y: @row + 1 }
    :west => Post { x: @column, y: @row + 1 }
  }
}

// The borders along the diagonals from corners 0 and 1, and then the one between those corners,
// unless that's the hedge.
pub fn Wedge.borders(self) -> List<Border> {
  // It has every wedge that shares an edge with this one, and no other.
  claim every other: Wedge {
    adjoin(self, other) == any border in result { border.beyond == other }
  }

  // Each comes with the one step that runs along that edge.
  claim every border in result {
    every a: Post, b: Post {
      runs_between(a, b, self, border.beyond)
        == ((a, b) == (border.from, border.to) or (b, a) == (border.from, border.to))
    }
  }

  var borders: List<Border> = [
    Border { from: @corner(0), to: @corner(2), beyond: Wedge { ..self, side: @side.turned(3) } },
    Border { from: @corner(1), to: @corner(3), beyond: Wedge { ..self, side: @side.turned(1) } },
  ]
  if wedge_at(@column + @side.dx, @row + @side.dy, @side.turned(2)) is some(beyond) {
    borders.push(Border { from: @corner(0), to: @corner(1), beyond })
  }

  borders
}

// The rest says what those mean on a map of the field, which is measured in half squares.

// The triangle's corners, which are two posts and the middle of its square.
spec fn Wedge.points(self) -> [(Int, Int); 3] {
  (x, y) = (2 * @column + 1, 2 * @row + 1)
  match @side {
    :north => [(x, y), (x - 1, y - 1), (x + 1, y - 1)]
    :east => [(x, y), (x + 1, y - 1), (x + 1, y + 1)]
    :south => [(x, y), (x + 1, y + 1), (x - 1, y + 1)]
    :west => [(x, y), (x - 1, y + 1), (x - 1, y - 1)]
  }
}

// The two triangles share an edge.
pub spec fn adjoin(one: Wedge, other: Wedge) -> Bool {
  one.points().count(point => other.points().has(point)) == 2
}

// The two triangles share an edge, and a step from a to b runs along all of it.
pub spec fn runs_between(a: Post, b: Post, one: Wedge, other: Wedge) -> Bool {
  step = [(2 * a.x, 2 * a.y), (a.x + b.x, a.y + b.y), (2 * b.x, 2 * b.y)]
  a.is_next_to(b) and adjoin(one, other) and every point in one.points() {
    if other.points().has(point) { step.has(point) }
  }
}
