// Turns a set of wedges into something that can be filled, outlined and labeled.
import ../rules/grid { Wedge }
import ../rules/harvest { Sheaf }
import ../rules/parcel { Parcel }
import ./layout { Point, point, post_point, square_center, wedge_center }

pub data Shape {
  triangles: List<[Point; 3]>,
  edges: List<[Point; 2]>,
  top_left: Point,
  bottom_right: Point,
  // This is near the middle, but always inside the shape, and clear of its sheaves.
  label: Point,
}

pub fn shape_of(land: Parcel, sheaves: [Sheaf]) -> Shape {
  require not land.is_empty()

  triangles = land.map(triangle)
  corners = triangles.flat_map(it => it)
  (xs, ys) = (corners.map(it => it.x).sorted(), corners.map(it => it.y).sorted())
  Shape {
    triangles,
    edges: land.keys().flat_map(wedge => outer_edges(wedge, land)),
    top_left: point(xs[0], ys[0]),
    bottom_right: point(xs[xs.size - 1], ys[ys.size - 1]),
    label: label_point(land, sheaves),
  }
}

fn triangle(wedge: Wedge) -> [Point; 3] {
  [post_point(wedge.corner(0)), post_point(wedge.corner(1)), square_center(wedge)]
}

fn outer_edges(wedge: Wedge, land: Parcel) -> List<[Point; 2]> {
  [first, second, center] = triangle(wedge)
  borders = wedge.borders()
  var edges = List<[Point; 2]>()
  for i, edge in [[first, center], [second, center], [first, second]] {
    is_inner = borders.get(i) is some(border) and land.has(border.beyond)
    if not is_inner { edges.push(edge) }
  }

  edges
}

// A parcel has at least two wedges of some square, and a square has at most one sheaf.
fn label_point(land: Parcel, sheaves: [Sheaf]) -> Point {
  var middle = Point {}
  for wedge in land { middle += wedge_center(wedge) / F64(land.size) }
  free = land.filter(wedge => not sheaves.any(sheaf => sheaf.wedge == wedge))
  free.map(wedge_center).min_by(at => (at - middle).length()) else panic("no wedge is free")
}
