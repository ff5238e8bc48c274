// Shapes and colors that the whole picture uses.
import browser
import math { tau }
import ./layout { Point, mix }

pub type Pen = CanvasRenderingContext2D

const typeface = `ui-rounded, "Avenir Next", "Segoe UI", system-ui, sans-serif`

pub data Color { red: F64, green: F64, blue: F64 }

pub fn color(hex: Int) -> Color {
  Color { red: F64(hex >> 16), green: F64((hex >> 8) & 255), blue: F64(hex & 255) }
}

pub fn Color.toward(self, other: Color, fraction: F64) -> Color {
  Color {
    red: mix(@red, other.red, fraction),
    green: mix(@green, other.green, fraction),
    blue: mix(@blue, other.blue, fraction),
  }
}

pub fn Color.css(self, opacity: F64 = 1.0) -> Text {
  "rgb({@red.round()} {@green.round()} {@blue.round()} / {opacity.to_fixed(3)})"
}

// A number from 0 to 1 that looks random but never changes, for scattering stars and windows.
pub fn scatter(index: Int, salt: Int) -> F64 {
  ((F64(index) * 12.9898 + F64(salt) * 78.233).sin() * 43758.5453).floor_mod(1.0)
}

// Rises smoothly from 0 to 1 as the value goes from `low` to `high`.
pub fn ramp(value: F64, low: F64, high: F64) -> F64 {
  fraction = ((value - low) / (high - low)).clamp(0.0, 1.0)
  fraction * fraction * (3.0 - 2.0 * fraction)
}

pub fn trace_circle(pen: Pen, center: Point, radius: F64) {
  pen.begin_path()
  pen.arc(center.x, center.y, radius, 0, tau)
}

pub fn trace_line(pen: Pen, points: [Point]) {
  pen.begin_path()
  for point in points { pen.line_to(point.x, point.y) }
}

pub fn disc(pen: Pen, center: Point, radius: F64, fill: Str) {
  pen.fill_style = fill
  trace_circle(pen, center, radius)
  pen.fill()
}

pub fn polygon(pen: Pen, corners: [(F64, F64)]) {
  trace_line(pen, corners.map(((x, y)) => Point { x, y }))
  pen.fill()
}

// Strokes the path that has just been traced.
pub fn outline(pen: Pen, stroke: Str, width: F64) {
  pen.stroke_style = stroke
  pen.line_width = width
  pen.stroke()
}

pub fn glow(pen: Pen, center: Point, radius: F64, light: Color, strength: F64) {
  halo = pen.create_radial_gradient(center.x, center.y, 0, center.x, center.y, radius)
  halo.add_color_stop(0, light.css(strength))
  halo.add_color_stop(1, light.css(0.0))
  pen.fill_style = halo
  trace_circle(pen, center, radius)
  pen.fill()
}

// Fills with a color that changes from the top down.
pub fn set_fade(pen: Pen, top: F64, bottom: F64, colors: [Text]) {
  fade = pen.create_linear_gradient(0, top, 0, bottom)
  for i, stop in colors { fade.add_color_stop(F64(i) / F64(colors.size - 1), stop) }
  pen.fill_style = fade
}

pub fn write(pen: Pen, text: Str, center: Point, size: Int, fill: Str) {
  pen.font = "700 {size}px {typeface}"
  pen.text_align = :center
  pen.text_baseline = :middle
  pen.fill_style = fill
  pen.fill_text(text, center.x, center.y)
}
