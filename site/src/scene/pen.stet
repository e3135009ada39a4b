// Shorthand for the shapes that every drawing uses.
import browser
import math { tau }

pub type Pen = CanvasRenderingContext2D

pub const ink = "#24140f"
pub const cream = "#fff3dc"

pub data Color { red: F64, green: F64, blue: F64 }

pub fn rgb(hex: Int) -> Color {
  Color { red: F64(hex >> 16), green: F64((hex >> 8) & 255), blue: F64(hex & 255) }
}

pub fn mix(from: F64, to: F64, amount: F64) -> F64 { from + (to - from) * amount.clamp(0.0, 1.0) }

pub fn Color.toward(self, other: Color, amount: F64) -> Color {
  Color {
    red: mix(@red, other.red, amount),
    green: mix(@green, other.green, amount),
    blue: mix(@blue, other.blue, amount),
  }
}

pub fn Color.css(self, alpha: F64 = 1.0) -> Text {
  "rgb({@red.to_fixed(0)} {@green.to_fixed(0)} {@blue.to_fixed(0)} / {alpha.to_fixed(2)})"
}

// A number from 0 to 1 that looks random, but is the same in every frame.
pub fn noise(index: Int, salt: Int) -> F64 {
  ((F64(index) * 12.9898 + F64(salt) * 78.233).sin() * 43758.5453).floor_mod(1.0)
}

// Gives a canvas a pixel for each of the screen's, and returns a pen that measures in CSS pixels.
pub fn clean_pen(canvas: HTMLCanvasElement) -> Pen? {
  density = min(window.device_pixel_ratio, 2.0)
  width = (F64(canvas.client_width) * density).to_int_clamped(1, 8000)
  height = (F64(canvas.client_height) * density).to_int_clamped(1, 8000)
  if canvas.width != width { canvas.width = width }
  if canvas.height != height { canvas.height = height }
  pen = try canvas.get_context("2d")
  pen.reset_transform()
  pen.clear_rect(0, 0, width, height)
  pen.scale(density, density)
  pen.line_cap = :round
  pen.line_join = :round
  pen
}

pub fn box(pen: Pen, color: Str, x: F64, y: F64, width: F64, height: F64, radius: F64 = 0.0) {
  pen.fill_style = color
  if radius == 0.0 {
    pen.fill_rect(x, y, width, height)
    return
  }

  pen.begin_path()
  pen.round_rect(x, y, width, height, [radius])
  pen.fill()
}

pub fn oval(pen: Pen, color: Str, x: F64, y: F64, across: F64, down: F64, turn: F64 = 0.0) {
  pen.fill_style = color
  pen.begin_path()
  pen.ellipse(x, y, across, down, turn, 0, tau)
  pen.fill()
}

pub fn disc(pen: Pen, color: Str, x: F64, y: F64, radius: F64) {
  oval(pen, color, x, y, radius, radius)
}

pub fn polygon(pen: Pen, color: Str, corners: [(F64, F64)]) {
  pen.fill_style = color
  pen.begin_path()
  for (x, y) in corners { pen.line_to(x, y) }
  pen.fill()
}

pub fn line(pen: Pen, color: Str, width: F64, points: [(F64, F64)]) {
  pen.stroke_style = color
  pen.line_width = width
  pen.begin_path()
  for (x, y) in points { pen.line_to(x, y) }
  pen.stroke()
}

// Part of a ring, clockwise from the top.
pub fn dial(pen: Pen, color: Str, x: F64, y: F64, radius: F64, part: F64) {
  pen.stroke_style = color
  pen.line_width = 3
  pen.begin_path()
  pen.arc(x, y, radius, -tau / 4.0, tau * (part.clamp(0.0, 1.0) - 0.25))
  pen.stroke()
}

pub fn glow(pen: Pen, color: Color, strength: F64, x: F64, y: F64, radius: F64) {
  light = pen.create_radial_gradient(x, y, 0, x, y, radius)
  light.add_color_stop(0, color.css(alpha: strength))
  light.add_color_stop(1, color.css(alpha: 0.0))
  pen.fill_style = light
  pen.fill_rect(x - radius, y - radius, 2.0 * radius, 2.0 * radius)
}

// Writes text that's centered on a point.
pub fn label(pen: Pen, color: Str, text: Str, x: F64, y: F64, size: Int, edge: Str? = none) {
  pen.font = "700 {size}px 'Trebuchet MS', 'Liberation Sans', sans-serif"
  pen.text_align = :center
  pen.text_baseline = :middle
  if edge is some(edge_color) {
    pen.stroke_style = edge_color
    pen.line_width = 3
    pen.stroke_text(text, x, y)
  }

  pen.fill_style = color
  pen.fill_text(text, x, y)
}
