// The airship, and the anchor and furrow that it drags behind it.
import browser
import math { pi }
import ../rules/game { Game }
import ./layout { Point, point }
import ./motion { Motion }
import ./paint {
  Pen, add_circle, add_line, cream, disc, fill, ink, line, noise, oval, placed, polygon, stroke,
}

const canvas_color = "#f6e7c3"
const trim_color = "#2f6f6a"
const anchor_height = 40.0

pub fn draw_furrow(pen: Pen, trail: [[Point; 2]]) {
  pen.begin_path()
  for step in trail { add_line(pen, step) }
  stroke(pen, "#96683a", 9.0)
  stroke(pen, "#452a14", 5.0)

  // Clods are thrown up along both banks.
  pen.begin_path()
  for step, [from, to] in trail {
    along = to - from
    for clod in 0..(along.length() / 9.0).to_int_clamped(0, 16) {
      (bank, size) = (if clod % 2 == 0 { 4.6 } else { -4.6 }, 1.0 + 1.4 * noise(clod, step + 1))
      offset = (along * (F64(clod) * 9.0) + point(-along.y, along.x) * bank) / along.length()
      add_circle(pen, from + offset, size)
    }
  }

  fill(pen, "#7a5028")
}

pub fn draw_airship(pen: Pen, motion: Motion, game: Game) {
  ship = motion.ship()
  winch = ship + point(-14.0, 60.0)
  wound_in = motion.hoisted * motion.hoisted * (3.0 - 2.0 * motion.hoisted)
  anchor = motion.anchor(game).part_way_to(winch + point(-3.0, anchor_height + 8.0), wound_in)

  // In a lift, the anchor comes nearer to the eye, and leaves its shadow on the ground.
  (leg, share) = motion.leg(game)
  rise = leg.rise(share)
  size = 1.0 + 0.4 * rise
  oval(pen, leg.ground(share), 20.0, 7.0, "rgb(40 24 8 / {(0.4 * rise).to_fixed(2)})")

  // The shank leans toward the airship, and the rope sags between them.
  pull = (winch - anchor) / (winch - anchor).length()
  ring = anchor + pull * (anchor_height * size)
  sag = ring.part_way_to(winch, 0.5)
    + point(1.0, 0.6) * ((26.0 + 5.0 * motion.seconds.sin()) * (1.0 - max(wound_in, rise)))
  pen.begin_path()
  pen.move_to(ring.x, ring.y)
  pen.quadratic_curve_to(sag.x, sag.y, winch.x, winch.y)
  stroke(pen, "rgb(255 248 226 / 0.55)", 3.6)
  stroke(pen, "#5a4128", 1.6)

  placed(pen, anchor, size, () => {
    pen.rotate(pull.y.atan2(pull.x) + pi / 2.0)
    draw_anchor(pen)
  })

  placed(pen, ship, 1.0, () => {
    pen.rotate(-0.04 + 0.02 * (motion.seconds * 0.7).sin())
    draw_gondola(pen, motion.seconds)
    draw_envelope(pen)
  })
}

// The anchor's crown is at the origin, with its shank pointing up.
fn draw_anchor(pen: Pen) {
  pen.begin_path()
  pen.arc(0, -13, 16, 0.08 * pi, 0.92 * pi)
  for side in [-1.0, 1.0] {
    add_line(pen, [point(side * 19.5, -5.0), point(side * 16.5, -13.0), point(side * 10.5, -8.0)])
  }

  add_line(pen, [point(0.0, 5.0), point(0.0, -32.0)])
  add_line(pen, [point(-9.0, -26.0), point(9.0, -26.0)])
  add_circle(pen, point(0.0, 3.5 - anchor_height), 4.2)
  stroke(pen, cream.css(), 8.0)
  stroke(pen, "#263238", 4.2)
}

fn draw_gondola(pen: Pen, seconds: F64) {
  for x in [-26.0, -9.0, 9.0, 26.0] {
    line(pen, [point(x * 1.7, 26.0), point(x, 48.0)], ink.css(), 1.0)
  }

  polygon(
    pen,
    [point(-32.0, 46.0), point(37.0, 46.0), point(26.0, 61.0), point(-27.0, 61.0)],
    "#7b4a24",
  )
  line(pen, [point(-32.0, 46.0), point(37.0, 46.0)], "#d9a441", 2.4)
  for x in [-16.0, -1.0, 14.0] { disc(pen, point(x, 53.5), 2.8, "#ffe9a8") }
  line(pen, [point(-30.0, 53.0), point(-39.0, 53.0)], ink.css(), 2.0)
  oval(pen, point(-39.0, 53.0), 1.8, 2.0 + 9.0 * (seconds * 5.0).cos().abs(), ink.css())
}

fn draw_envelope(pen: Pen) {
  for side in [-1.0, 1.0] {
    fin = [point(-58.0, 22.0), point(-96.0, 38.0), point(-116.0, 35.0), point(-100.0, 3.0)]
    polygon(pen, fin.map(corner => point(corner.x, corner.y * side)), trim_color)
  }

  // Each gore is painted over the one outside it, which leaves stripes from nose to tail.
  for i, girth in [1.0, 0.8, 0.52, 0.18] {
    trace_envelope(pen, girth)
    fill(pen, if i % 2 == 0 { canvas_color } else { "#d98a3d" })
  }

  light = pen.create_linear_gradient(0, -36, 0, 36)
  light.add_color_stop(0, "rgb(255 255 255 / 0.45)")
  light.add_color_stop(0.45, "rgb(255 255 255 / 0)")
  light.add_color_stop(1, "rgb(70 35 10 / 0.4)")
  trace_envelope(pen, 1.0)
  pen.fill_style = light
  pen.fill()
  stroke(pen, "#6b4522", 1.4)
  oval(pen, point(99.0, 0.0), 4.0, 7.0, trim_color)
  line(pen, [point(-112.0, 0.0), point(-72.0, 0.0)], trim_color, 4.0)
}

fn trace_envelope(pen: Pen, girth: F64) {
  pen.begin_path()
  pen.move_to(-108, 0)
  pen.bezier_curve_to(-70.0, -46.0 * girth, 100.0, -52.0 * girth, 100, 0)
  pen.bezier_curve_to(100.0, 52.0 * girth, -70.0, 46.0 * girth, -108, 0)
}
