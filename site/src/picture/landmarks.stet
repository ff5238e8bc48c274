// The building that each district is known by. Each is drawn with its foot at the origin.
import browser
import math { pi, tau }
import ./brush { Pen, color, disc, glow, outline, polygon, trace_circle, trace_line }
import ./layout { Point }
import ../rules/districts { District }

const silhouette = "#0a1024"

// The level runs from 0 in a power cut to 1 at full power.
pub data Lighting { level: F64, time: F64 }

pub fn Lighting.lamp(self, strength: F64 = 1.0, hue: Int = 0xffd77a) -> Text {
  color(hue).css(strength * @level)
}

pub fn draw(pen: Pen, district: District, lighting: Lighting) {
  pen.fill_style = silhouette
  match district {
    :lighthouse => draw_lighthouse(pen, lighting)
    :fish_market => draw_fish_market(pen, lighting)
    :chapel => draw_chapel(pen, lighting)
    :old_town => draw_castle(pen, lighting)
    :clock_tower => draw_clock_tower(pen, lighting)
    :hospital => draw_hospital(pen, lighting)
    :mill => draw_mill(pen, lighting)
    :towers => draw_towers(pen, lighting)
    :funfair => draw_wheel(pen, lighting)
  }
}

pub fn draw_windows(pen: Pen, corner: Point, columns: Int, rows: Int, lighting: Lighting) {
  pen.fill_style = lighting.lamp()
  for column in 0..columns {
    for row in 0..rows {
      is_asleep = brush.scatter(7 * column + row, corner.x.to_int_clamped(-999, 999)) < 0.2
      if not is_asleep {
        pen.fill_rect(corner.x + 6.0 * F64(column), corner.y + 7.0 * F64(row), 3, 4)
      }
    }
  }
}

fn draw_lighthouse(pen: Pen, lighting: Lighting) {
  polygon(pen, [(-9.0, 0.0), (-5.0, -52.0), (5.0, -52.0), (9.0, 0.0)])
  pen.fill_rect(-8, -54, 16, 3)
  polygon(pen, [(-6.0, -62.0), (0.0, -69.0), (6.0, -62.0)])
  pen.fill_rect(-4, -62, 8, 9)

  reach = 150.0 * (0.7 * lighting.time).sin()
  beam = pen.create_linear_gradient(0, 0, reach, 0)
  beam.add_color_stop(0, lighting.lamp(0.5, hue: 0xfff3c9))
  beam.add_color_stop(1, lighting.lamp(0.0, hue: 0xfff3c9))
  pen.fill_style = beam
  polygon(pen, [(0.0, -58.0), (reach, -70.0), (reach, -46.0)])
  glow(pen, Point { x: 0.0, y: -58.0 }, 16.0, color(0xfff3c9), 0.8 * lighting.level)
  pen.fill_style = lighting.lamp(hue: 0xfffbe8)
  pen.fill_rect(-3, -61, 6, 6)
}

fn draw_fish_market(pen: Pen, lighting: Lighting) {
  pen.fill_rect(-22, -28, 44, 28)
  pen.begin_path()
  pen.ellipse(0, -28, 22, 17, 0, pi, 0)
  pen.fill()

  pen.fill_style = lighting.lamp(hue: 0x7df0ff)
  pen.begin_path()
  pen.ellipse(-3, -30, 8, 4, 0, 0, tau)
  pen.fill()
  polygon(pen, [(4.0, -30.0), (11.0, -35.0), (11.0, -25.0)])
}

fn draw_chapel(pen: Pen, lighting: Lighting) {
  polygon(pen, [(-16.0, 0.0), (-16.0, -42.0), (-9.0, -72.0), (-2.0, -42.0), (-2.0, 0.0)])
  polygon(pen, [(-2.0, 0.0), (-2.0, -34.0), (16.0, -34.0), (21.0, -25.0), (21.0, 0.0)])
  disc(pen, Point { x: -9.0, y: -35.0 }, 3.5, lighting.lamp(hue: 0xff9c7a))
  draw_windows(pen, Point { x: 1.0, y: -26.0 }, 3, 1, lighting)
}

fn draw_castle(pen: Pen, lighting: Lighting) {
  pen.fill_rect(-21, -32, 42, 32)
  pen.fill_rect(-9, -50, 18, 20)
  for left in [-21.0, -14.0, 10.0, 17.0] { pen.fill_rect(left, -36, 4, 5) }
  for left in [-9.0, -2.0, 5.0] { pen.fill_rect(left, -54, 4, 5) }
  draw_windows(pen, Point { x: -4.5, y: -45.0 }, 2, 2, lighting)
  draw_windows(pen, Point { x: -16.5, y: -27.0 }, 6, 1, lighting)
}

fn draw_clock_tower(pen: Pen, lighting: Lighting) {
  polygon(pen, [(-9.0, 0.0), (-9.0, -58.0), (0.0, -76.0), (9.0, -58.0), (9.0, 0.0)])
  disc(pen, Point { x: 0.0, y: -49.0 }, 6.5, lighting.lamp(hue: 0xfff3c9))
  trace_line(pen, [
    Point { x: 0.0, y: -54.0 },
    Point { x: 0.0, y: -49.0 },
    Point { x: 3.0, y: -47.0 },
  ])
  outline(pen, silhouette, 1.2)
  draw_windows(pen, Point { x: -4.5, y: -36.0 }, 2, 2, lighting)
}

fn draw_hospital(pen: Pen, lighting: Lighting) {
  pen.fill_rect(-21, -38, 42, 38)
  pen.fill_rect(-8, -53, 16, 16)
  draw_windows(pen, Point { x: -16.5, y: -34.0 }, 6, 3, lighting)
  pen.fill_style = lighting.lamp(hue: 0x6dffb0)
  pen.fill_rect(-1.5, -50, 3, 10)
  pen.fill_rect(-5, -46.5, 10, 3)
}

fn draw_mill(pen: Pen, lighting: Lighting) {
  polygon(pen, [(-12.0, 0.0), (-7.0, -42.0), (0.0, -50.0), (7.0, -42.0), (12.0, 0.0)])
  draw_windows(pen, Point { x: -4.5, y: -32.0 }, 2, 2, lighting)
  hub = Point { x: 0.0, y: -44.0 }
  for sail in 0..4 {
    trace_line(pen, [hub, around(hub, 23.0, 0.08 * lighting.time + F64(sail) / 4.0)])
    outline(pen, silhouette, 4.5)
    outline(pen, lighting.lamp(0.7), 1.0)
  }
}

fn draw_towers(pen: Pen, lighting: Lighting) {
  pen.fill_rect(-22, -66, 21, 66)
  pen.fill_rect(2, -52, 21, 52)
  draw_windows(pen, Point { x: -19.0, y: -62.0 }, 3, 7, lighting)
  draw_windows(pen, Point { x: 5.0, y: -48.0 }, 3, 5, lighting)
}

fn draw_wheel(pen: Pen, lighting: Lighting) {
  hub = Point { x: 0.0, y: -42.0 }
  trace_line(pen, [Point { x: -12.0, y: 0.0 }, hub, Point { x: 12.0, y: 0.0 }])
  outline(pen, silhouette, 3.0)
  trace_circle(pen, hub, 22.0)
  outline(pen, silhouette, 2.5)
  outline(pen, lighting.lamp(0.5), 1.0)
  for car in 0..9 {
    seat = around(hub, 22.0, 0.03 * lighting.time + F64(car) / 9.0)
    trace_line(pen, [hub, seat])
    outline(pen, silhouette, 1.5)
    outline(pen, lighting.lamp(0.35), 0.8)
    disc(pen, seat, 3.4, silhouette)
    disc(pen, seat, 2.6, lighting.lamp(hue: [0xff8fc0, 0x7df0ff, 0xffd77a][car % 3]))
  }
}

pub fn around(hub: Point, radius: F64, turns: F64) -> Point {
  Point { x: hub.x + radius * (tau * turns).cos(), y: hub.y + radius * (tau * turns).sin() }
}
