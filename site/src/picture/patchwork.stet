// Harvested land is drawn as a quilt. A patch is cloth of its cutter's color, and each sheaf leaves
// a button of its owner's color, which says what it sold for.
import browser
import ../rules/grid { Wedge }
import ../rules/harvest { Farmer, Harvest, Sheaf }
import ./crop { draw_sheaf_at, trace_badge }
import ./landscape { barn_point }
import ./layout { Point, point, wedge_center }
import ./paint {
  Color, Pen, add_circle, add_line, color_of, cream, fill, noise, placed, rgb, stroke, write,
}
import ./shape { Shape, shape_of }

const bleach = rgb(255.0, 252.0, 250.0)
const linen = rgb(150.0, 152.0, 104.0)

pub data Patch { harvest: Harvest, shape: Shape }

pub fn patch_of(harvest: Harvest) -> Patch {
  Patch { harvest, shape: shape_of(harvest.land, harvest.sheaves) }
}

pub fn trace_area(pen: Pen, shape: Shape) {
  pen.begin_path()
  for triangle in shape.triangles { add_line(pen, triangle) }
}

pub fn trace_outline(pen: Pen, shape: Shape) {
  pen.begin_path()
  for edge in shape.edges { add_line(pen, edge) }
}

// `index` picks the print and the shade, so that neighbors look different.
pub fn draw_cloth(pen: Pen, patch: Patch, index: Int, opacity: F64) {
  dye = patch.harvest.cutter.map(farmer => dye_for(farmer, index)) else linen
  fading = if patch.harvest.sheaves.is_empty() { 0.5 } else { 0.12 }
  ground = dye.mixed(bleach, fading + 0.16 * noise(index, 7))
  pen.save()
  pen.global_alpha = opacity
  trace_area(pen, patch.shape)
  fill(pen, ground.css())
  pen.clip()
  draw_print(pen, patch.shape, Print.all[index % Print.all.size])
  draw_hem(pen, patch.shape, ground)
  pen.restore()
}

// No two bolts of a farmer's cloth came from quite the same vat.
fn dye_for(farmer: Farmer, index: Int) -> Color {
  (warm, deep) = match farmer {
    :poppy => (rgb(226.0, 84.0, 52.0), rgb(178.0, 20.0, 34.0))
    :cornflower => (rgb(52.0, 132.0, 200.0), rgb(40.0, 52.0, 140.0))
  }

  warm.mixed(deep, F64(index * 3 % 7) / 6.0)
}

type Print = gingham | dots | stripes | lattice | ticking

fn draw_print(pen: Pen, shape: Shape, print: Print) {
  match print {
    :gingham => {
      draw_bands(pen, shape, point(1.0, 0.0), 20.0, 10.0)
      draw_bands(pen, shape, point(0.0, 1.0), 20.0, 10.0)
    }
    :dots => draw_dots(pen, shape)
    :stripes => draw_bands(pen, shape, point(0.707, 0.707), 16.0, 7.0)
    :lattice => {
      draw_bands(pen, shape, point(0.707, 0.707), 14.0, 2.4)
      draw_bands(pen, shape, point(0.707, -0.707), 14.0, 2.4)
    }
    :ticking => draw_bands(pen, shape, point(0.0, 1.0), 9.0, 3.0)
  }
}

// Parallel bands that run along `direction`, and cover the shape.
fn draw_bands(pen: Pen, shape: Shape, direction: Point, spacing: F64, width: F64) {
  middle = shape.top_left.part_way_to(shape.bottom_right, 0.5)
  radius = (middle - shape.top_left).length()
  count = (radius / spacing).to_int_clamped(0, 100)
  pen.begin_path()
  for i in -count..=count {
    through = middle + point(-direction.y, direction.x) * (F64(i) * spacing)
    add_line(pen, [through - direction * radius, through + direction * radius])
  }

  stroke(pen, "rgb(255 248 226 / 0.26)", width)
}

fn draw_dots(pen: Pen, shape: Shape) {
  size = (shape.bottom_right - shape.top_left) / 20.0
  pen.begin_path()
  for row in 0..=2 * size.y.to_int_clamped(0, 100) {
    for column in 0..=size.x.to_int_clamped(0, 100) {
      add_circle(pen, shape.top_left + point(F64(2 * column + row % 2), F64(row)) * 10.0, 2.6)
    }
  }

  fill(pen, "rgb(255 248 226 / 0.5)")
}

// A wide dashed line with a narrower plain one over it leaves a row of stitches inside the edge.
fn draw_hem(pen: Pen, shape: Shape, ground: Color) {
  trace_outline(pen, shape)
  stroke(pen, ground.css(), 21.0)
  pen.line_cap = :butt
  pen.set_line_dash([6.0, 4.0])
  stroke(pen, cream.css(), 18.0)
  pen.line_cap = :round
  pen.set_line_dash(List<F64>())
  stroke(pen, ground.css(), 14.6)
}

pub fn draw_buttons(pen: Pen, harvest: Harvest) {
  // Each sheaf leaves one button, where it stood, with its owner and what it sold for.
  claim draw_button.calls.size == harvest.sheaves.size
  claim before draw_button(_, wedge, owner, coins) {
    harvest.sheaves.get(draw_button.calls.size) == Sheaf { wedge, owner }
      and coins == if harvest.cutter == owner { 2 * harvest.price } else { harvest.price }
  }

  for sheaf in harvest.sheaves {
    draw_button(pen, sheaf.wedge, sheaf.owner, harvest.rate(sheaf.owner))
  }
}

fn draw_button(pen: Pen, wedge: Wedge, owner: Farmer, coins: Int) {
  placed(pen, wedge_center(wedge), 0.95, () => {
    trace_badge(pen, owner)
    fill(pen, cream.css())
    stroke(pen, color_of(owner).css(), 4.0)
    write(pen, "{coins}", Point {}, 17, color_of(owner).css())
  })
}

// For the first moments after a harvest, its sheaves fly to the barns and the takings rise from
// them.
pub fn draw_delivery(pen: Pen, harvest: Harvest, age: F64) {
  for i, sheaf in harvest.sheaves {
    progress = max(0.0, age - 0.15 - 0.5 * F64(i) / F64(harvest.sheaves.size)) / 0.8
    if progress >= 1.0 { continue }
    hop = 4.0 * progress * (1.0 - progress)
    door = barn_point(sheaf.owner) - point(0.0, 12.0)
    at = wedge_center(sheaf.wedge).part_way_to(door, progress * progress) - point(0.0, 70.0 * hop)
    draw_sheaf_at(pen, sheaf.owner, at, 1.0 + 0.4 * hop - 0.5 * progress)
  }

  for farmer in Farmer.all {
    if harvest.pay(farmer) > 0 and 0.9 < age < 2.9 {
      draw_takings(pen, farmer, harvest, (age - 0.9) / 2.0)
    }
  }
}

fn draw_takings(pen: Pen, farmer: Farmer, harvest: Harvest, progress: F64) {
  placed(pen, barn_point(farmer) - point(0.0, 72.0 + 50.0 * progress), 1.0, () => {
    pen.global_alpha = min(1.0, 4.0 * (1.0 - progress))
    pen.begin_path()
    pen.round_rect(-38, -17, 76, 34, 17)
    fill(pen, cream.css())
    write(pen, "+{harvest.pay(farmer)}", Point {}, 23, color_of(farmer).css())
  })
}
