// The colors and small shapes that the rest of the picture is made from.
import browser
import math { tau }
import ../rules/harvest { Farmer }
import ./layout { Point }

pub type Pen = CanvasRenderingContext2D

pub data Color { red: F64, green: F64, blue: F64 }
pub Color is vector

pub fn rgb(red: F64, green: F64, blue: F64) -> Color { Color { red, green, blue } }

pub fn Color.mixed(self, other: Color, share: F64) -> Color { self + (other - self) * share }

pub fn Color.css(self) -> Text { "rgb({@red.round()} {@green.round()} {@blue.round()})" }

pub const cream = rgb(255.0, 248.0, 226.0)
pub const ink = rgb(52.0, 35.0, 22.0)

pub table color_of(farmer: Farmer) -> Color {
  :poppy      => rgb(196.0, 52.0, 40.0)
  :cornflower => rgb(44.0, 88.0, 178.0)
}

// A number from 0 to 1 that looks random, but is the same in every frame.
pub fn noise(index: Int, salt: Int) -> F64 {
  wave = (F64(index) * 12.9898 + F64(salt) * 78.233).sin() * 43758.5453
  wave - wave.floor()
}

// Makes the pen's canvas so many pixels wide, and scales the picture's units to fill it.
pub fn fit(pen: Pen, pixels: Int) {
  scale = F64(pixels) / layout.width
  height = (layout.height * scale).to_int_clamped(1, 4000)
  if pen.canvas.width != pixels or pen.canvas.height != height {
    pen.canvas.width = pixels
    pen.canvas.height = height
  }

  pen.set_transform(scale, 0, 0, scale, 0, 0)
  pen.line_cap = :round
  pen.line_join = :round
}

pub fn add_circle(pen: Pen, center: Point, radius: F64) {
  pen.move_to(center.x + radius, center.y)
  pen.arc(center.x, center.y, radius, 0, tau)
}

pub fn add_line(pen: Pen, points: [Point]) {
  for i, at in points {
    if i == 0 { pen.move_to(at.x, at.y) } else { pen.line_to(at.x, at.y) }
  }
}

pub fn fill(pen: Pen, color: Str) {
  pen.fill_style = color
  pen.fill()
}

pub fn stroke(pen: Pen, color: Str, width: F64) {
  pen.stroke_style = color
  pen.line_width = width
  pen.stroke()
}

pub fn disc(pen: Pen, center: Point, radius: F64, color: Str) {
  pen.begin_path()
  add_circle(pen, center, radius)
  fill(pen, color)
}

pub fn oval(pen: Pen, center: Point, radius_x: F64, radius_y: F64, color: Str) {
  pen.begin_path()
  pen.ellipse(center.x, center.y, radius_x, radius_y, 0, 0, tau)
  fill(pen, color)
}

pub fn polygon(pen: Pen, corners: [Point], color: Str) {
  pen.begin_path()
  add_line(pen, corners)
  fill(pen, color)
}

pub fn line(pen: Pen, points: [Point], color: Str, width: F64) {
  pen.begin_path()
  add_line(pen, points)
  stroke(pen, color, width)
}

pub fn write(pen: Pen, text: Str, center: Point, size: Int, color: Str) {
  pen.font = "700 {size}px system-ui, sans-serif"
  pen.text_align = :center
  pen.fill_style = color
  pen.fill_text(text, center.x, center.y + 0.36 * F64(size))
}

// Draws with the origin moved to `origin`, and then puts all of the pen's settings back.
pub fn placed(pen: Pen, origin: Point, scale: F64, draw: fn()) {
  pen.save()
  pen.translate(origin.x, origin.y)
  pen.scale(scale, scale)
  draw()
  pen.restore()
}
