// The two quays, which funnel the bay into the intake.
import browser
import ./brush { Pen, color, disc, glow, outline, scatter, set_fade, trace_line }
import ./layout { Layout, Point, intake_half_width, mix }

const corner_y = -322.0
const shore_y = -412.0
const flare = 210.0

pub fn draw(pen: Pen, layout: Layout) {
  for side in [-1.0, 1.0] {
    pen.save()
    pen.scale(side, 1)
    draw_quay(pen, max(layout.half_width(), intake_half_width + flare) + 10.0)
    pen.restore()
  }
}

// The wall's edge where it curves out, from 0 at the intake to 1 at the shore.
fn along_curve(fraction: F64) -> Point {
  rest = 1.0 - fraction
  Point {
    x: intake_half_width + 5.0 + flare * fraction * fraction,
    y: mix(shore_y, corner_y, rest * rest),
  }
}

fn draw_quay(pen: Pen, far_x: F64) {
  var wall: List<Point> = [Point { x: along_curve(0.0).x, y: 100.0 }]
  for step in 0..=16 { wall.push(along_curve(F64(step) / 16.0)) }
  wall.push(Point { x: far_x, y: shore_y })

  draw_boulders(pen, far_x)
  set_fade(pen, shore_y, 0.0, ["#16233a", "#0b1424"])
  trace_line(pen, wall + [Point { x: far_x, y: 100.0 }])
  pen.fill()
  trace_line(pen, wall)
  outline(pen, "#34465f", 9.0)
  outline(pen, "#47607e", 2.0)
  for fraction in [0.3, 0.72, 1.0] { draw_lamp(pen, along_curve(fraction)) }
}

fn draw_boulders(pen: Pen, far_x: F64) {
  start = along_curve(0.85).x
  for boulder in 0..((far_x - start) / 15.0).to_int_clamped(0, 200) {
    center = Point { x: start + 15.0 * F64(boulder), y: shore_y - 5.0 * scatter(boulder, 6) }
    shade = color(0x16233a).toward(color(0x2b3c56), scatter(boulder, 7))
    disc(pen, center, 8.0 + 7.0 * scatter(boulder, 8), shade.css())
  }
}

fn draw_lamp(pen: Pen, foot: Point) {
  head = Point { x: foot.x, y: foot.y - 26.0 }
  trace_line(pen, [foot, head])
  outline(pen, "#5a7191", 2.0)
  glow(pen, head, 34.0, color(0xffd9a0), 0.3)
  disc(pen, head, 3.0, "#ffe9c4")
}
