// The sky, the hills and the hedge. `dusk` goes from 0 to 1 as the harvest comes in.
import browser
import ../rules/harvest { Farmer }
import ./layout { Point, field_height, field_left, field_top, field_width, height, point, width }
import ./paint {
  Pen, add_circle, color_of, cream, disc, fill, line, noise, oval, placed, polygon, rgb,
}

const horizon = 160.0

pub table barn_point(farmer: Farmer) -> Point {
  :poppy      => point(78.0, 172.0)
  :cornflower => point(722.0, 172.0)
}

pub fn draw_distance(pen: Pen, seconds: F64, dusk: F64) {
  draw_sky(pen, dusk)
  for i in 0..5 { draw_cloud(pen, i, seconds, dusk) }
  draw_hill(pen, 132.0, 1.0, rgb(158.0, 190.0, 184.0).mixed(rgb(150.0, 122.0, 150.0), dusk).css())
  draw_hill(pen, 150.0, 4.2, rgb(140.0, 176.0, 122.0).mixed(rgb(116.0, 122.0, 108.0), dusk).css())
  draw_hill(pen, 168.0, 2.4, rgb(122.0, 158.0, 84.0).mixed(rgb(96.0, 122.0, 74.0), dusk).css())
  for farmer in Farmer.all {
    placed(pen, barn_point(farmer), 1.0, () => draw_barn(pen, farmer))
  }
}

fn draw_sky(pen: Pen, dusk: F64) {
  sky = pen.create_linear_gradient(0, 0, 0, horizon)
  sky.add_color_stop(0, rgb(126.0, 186.0, 222.0).mixed(rgb(92.0, 96.0, 164.0), dusk).css())
  sky.add_color_stop(1, rgb(232.0, 242.0, 228.0).mixed(rgb(255.0, 178.0, 116.0), dusk).css())
  pen.fill_style = sky
  pen.fill_rect(0, 0, width, field_top)

  sun = point(660.0, 44.0).part_way_to(point(150.0, 118.0), dusk)
    - point(0.0, 110.0 * dusk * (1.0 - dusk))
  disc(pen, sun, 36.0, "rgb(255 244 200 / 0.3)")
  disc(pen, sun, 22.0, rgb(255.0, 250.0, 222.0).mixed(rgb(255.0, 220.0, 140.0), dusk).css())
}

fn draw_cloud(pen: Pen, index: Int, seconds: F64, dusk: F64) {
  lap = F64(index) / 5.0 + seconds * (0.002 + 0.003 * noise(index, 1))
  at = point((lap - lap.floor()) * (width + 200.0) - 100.0, 34.0 + 74.0 * noise(index, 2))
  placed(pen, at, 0.6 + 0.5 * noise(index, 3), () => {
    pen.global_alpha = 0.8 - 0.3 * dusk
    pen.begin_path()
    pen.round_rect(-52, -8, 104, 18, 9)
    add_circle(pen, point(-20.0, -8.0), 15.0)
    add_circle(pen, point(8.0, -13.0), 21.0)
    fill(pen, rgb(255.0, 255.0, 255.0).mixed(rgb(255.0, 206.0, 190.0), dusk).css())
  })
}

fn draw_hill(pen: Pen, level: F64, phase: F64, color: Str) {
  swell = (172.0 - level) * 0.3
  ridge = List.filled_by(41, i => {
    angle = F64(i) * 0.22 + phase
    point(F64(i) * width / 40.0, level + swell * (angle.sin() + 0.4 * (angle * 2.3).sin()))
  })

  polygon(pen, ridge + [point(width, height), point(0.0, height)], color)
}

fn draw_barn(pen: Pen, farmer: Farmer) {
  roof = [
    point(-29.0, -23.0), point(-17.0, -43.0), point(0.0, -51.0), point(17.0, -43.0),
    point(29.0, -23.0),
  ]
  oval(pen, point(3.0, 1.0), 36.0, 4.0, "rgb(30 50 20 / 0.25)")
  polygon(
    pen,
    [point(-26.0, 0.0), point(-26.0, -28.0)] + roof[1..4] + [point(26.0, -28.0), point(26.0, 0.0)],
    color_of(farmer).css(),
  )
  line(pen, roof, "#4a3424", 4.0)
  disc(pen, point(0.0, -35.0), 4.0, cream.css())
  (a, b, c, d) = (point(-10.0, -1.0), point(-10.0, -21.0), point(10.0, -21.0), point(10.0, -1.0))
  line(pen, [a, b, c, d, b, a, c], cream.css(), 1.8)
}

// The hedge is a ring of bushes, in three layers from shadow to sunlight.
pub fn draw_hedge(pen: Pen) {
  for layer, color in ["#2f4d26", "#46692f", "#5f8339"] {
    pen.begin_path()
    for i, bush in bushes {
      lift = F64(layer) * 2.4
      add_circle(pen, bush - point(lift * 0.5, lift), 9.5 + 3.5 * noise(i, 4) - F64(layer) * 3.2)
    }

    fill(pen, color)
  }
}

const bushes = plant_bushes()

fn plant_bushes() -> List<Point> {
  (left, right) = (field_left - 11.0, field_left + field_width + 11.0)
  (top, bottom) = (field_top - 11.0, field_top + field_height + 11.0)
  corners = [point(left, top), point(right, top), point(right, bottom), point(left, bottom)]
  List.filled_by(
    200,
    i => corners[i / 50].part_way_to(corners[(i / 50 + 1) % 4], F64(i % 50) / 50.0),
  )
}
