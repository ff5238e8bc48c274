// One jellyfish, drawn around the origin.
import browser
import math { pi }
import ./brush { Pen, color, glow, outline, write }
import ./layout { Point }
import ../rules/jelly { Jelly }

pub table Coat | light: Int | body: Int | rim: Int {
  consonant    | 0xd3f6ff   | 0x6fcdf2  | 0x3d86d6
  vowel        | 0xffe3ef   | 0xff9cc4  | 0xdb5aa4
  golden       | 0xfff8d0   | 0xffd34f  | 0xe8921e
  traced       | 0xffffff   | 0xf2f6ff  | 0xaab9d8
  in_word      | 0xf0fff8   | 0x8cf5c8  | 0x2fbf8f
}

pub fn coat_of(jelly: Jelly) -> Coat {
  if jelly.is_golden { :golden } else if jelly.is_vowel() { :vowel } else { :consonant }
}

const radius = 28.0
const skirt_y = 15.0

// The glow and the tentacles, which go behind every bell so that they never cover a letter.
pub fn draw_trail(pen: Pen, coat: Coat, beat: F64) {
  glow(
    pen,
    Point { x: 0.0, y: 0.0 },
    48.0,
    color(coat.body),
    if coat == :golden { 0.5 } else { 0.24 },
  )
  pen.begin_path()
  for strand in -2..=2 {
    x = 9.0 * F64(strand)
    sway = 5.0 * (beat + 1.3 * F64(strand)).sin()
    length = 27.0 - 4.0 * F64(strand.abs())
    pen.move_to(x, skirt_y)
    pen.bezier_curve_to(
      x + sway,
      skirt_y + 0.4 * length,
      x - sway,
      skirt_y + 0.7 * length,
      x + 0.6 * sway,
      skirt_y + length,
    )
  }

  outline(pen, color(coat.body).css(0.65), 2.2)
}

pub fn draw_bell(pen: Pen, coat: Coat, beat: F64) {
  shine = pen.create_radial_gradient(-5, -12, 2, 0, -2, radius + 4.0)
  shine.add_color_stop(0, color(coat.light).css())
  shine.add_color_stop(0.62, color(coat.body).css())
  shine.add_color_stop(1, color(coat.rim).css())
  pen.fill_style = shine
  trace_bell(pen, 0.035 * beat.sin())
  pen.fill()
  outline(pen, color(coat.light).css(0.55), 1.2)

  pen.begin_path()
  pen.arc(0, -1, radius - 6.0, 1.14 * pi, 1.34 * pi)
  outline(pen, "rgb(255 255 255 / 0.75)", 2.5)
}

pub fn draw_letter(pen: Pen, jelly: Jelly) {
  write(pen, jelly.capital(), Point { x: 0.0, y: -2.0 }, 29, "#0b1c38")
}

// The place where a jellyfish will land.
pub fn draw_outline(pen: Pen, jelly: Jelly) {
  body = color(coat_of(jelly).body)
  pen.scale(0.9, 0.9)
  pen.set_line_dash([4.0, 5.0])
  trace_bell(pen, 0.0)
  pen.fill_style = "rgb(7 28 52 / 0.7)"
  pen.fill()
  outline(pen, body.css(0.9), 1.8)
  write(pen, jelly.capital(), Point { x: 0.0, y: -2.0 }, 27, body.css(0.9))
}

// A dome with a scalloped skirt. It swims by squeezing.
fn trace_bell(pen: Pen, squeeze: F64) {
  half = radius * (1.0 + squeeze)
  hem = half - 2.5
  pen.begin_path()
  pen.move_to(-hem, skirt_y)
  pen.quadratic_curve_to(-half, 9, -half, 1)
  pen.ellipse(0, 1, half, (radius + 1.0) * (1.0 - squeeze), 0, pi, 0)
  pen.quadratic_curve_to(half, 9, hem, skirt_y)
  for scallop in 0..5 {
    x = hem - 0.4 * hem * F64(scallop)
    pen.quadratic_curve_to(x - 0.2 * hem, skirt_y + 10.0, x - 0.4 * hem, skirt_y + 1.0)
  }

  pen.close_path()
}
