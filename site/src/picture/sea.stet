// The sky and the open water, which go from dusk through the night to dawn.
import browser
import ./brush { Color, Pen, color, disc, glow, outline, ramp, scatter, set_fade }
import ./layout { Layout, Point, horizon_y, mix }

// `hour` runs from 0 at dusk to 1 at dawn.
fn tint(hour: F64, dusk: Int, midnight: Int, dawn: Int) -> Color {
  night = color(dusk).toward(color(midnight), ramp(hour, 0.0, 0.35))
  night.toward(color(dawn), ramp(hour, 0.7, 1.0))
}

pub fn draw(pen: Pen, layout: Layout, hour: F64, time: F64) {
  draw_sky(pen, layout, hour)
  draw_stars(pen, layout, 1.0 - ramp(hour, 0.75, 1.0), time)
  draw_moon(pen, layout, hour)
  draw_hills(pen, layout, 58.0, 0.004, tint(hour, 0x2e2a5e, 0x111d3d, 0x6f6f9c))
  draw_hills(pen, layout, 30.0, 0.009, tint(hour, 0x211f4b, 0x0c1630, 0x4c5580))
  draw_water(pen, layout, hour, time)
}

fn draw_sky(pen: Pen, layout: Layout, hour: F64) {
  set_fade(pen, layout.top(), horizon_y, [
    tint(hour, 0x141843, 0x040818, 0x3d6aa8).css(),
    tint(hour, 0x4a3577, 0x0c1838, 0xc79aa8).css(),
    tint(hour, 0xd9756b, 0x1d3562, 0xffcf8a).css(),
  ])

  pen.fill_rect(
    -layout.half_width(),
    layout.top(),
    2.0 * layout.half_width(),
    horizon_y - layout.top() + 1.0,
  )
}

fn draw_stars(pen: Pen, layout: Layout, brightness: F64, time: F64) {
  for star in 0..70 {
    height = scatter(star, 2)
    twinkle = 0.7 + 0.3 * (time * 1.5 + F64(star)).sin()
    x = (2.0 * scatter(star, 1) - 1.0) * layout.half_width()
    y = mix(horizon_y - 40.0, layout.top(), height)
    disc(
      pen,
      Point { x, y },
      0.6 + 0.7 * scatter(star, 3),
      color(0xffffff).css(brightness * twinkle * height),
    )
  }
}

// The moon crosses the sky as the night passes.
fn draw_moon(pen: Pen, layout: Layout, hour: F64) {
  across = 2.0 * hour - 1.0
  y = mix(layout.top() + 26.0, horizon_y - 78.0, across * across)
  moon = Point { x: 0.62 * layout.bay_x(hour), y }
  glow(pen, moon, 60.0, color(0xdfe8ff), 0.22)
  disc(pen, moon, 12.0, "#f4f1e2")
  disc(pen, Point { x: moon.x - 4.0, y: moon.y - 2.0 }, 3.0, "#dcd8c8")
  disc(pen, Point { x: moon.x + 4.0, y: moon.y + 4.0 }, 2.0, "#dcd8c8")
}

fn draw_hills(pen: Pen, layout: Layout, height: F64, frequency: F64, fill: Color) {
  edge = layout.half_width()
  pen.begin_path()
  pen.move_to(-edge, horizon_y)
  for step in 0..=60 {
    x = mix(-edge, edge, F64(step) / 60.0)
    swell = 0.62 + 0.26 * (x * frequency + height).sin() + 0.12 * (x * frequency * 2.7).sin()
    pen.line_to(x, horizon_y - height * swell)
  }

  pen.line_to(edge, horizon_y)
  pen.fill_style = fill.css()
  pen.fill()
}

fn draw_water(pen: Pen, layout: Layout, hour: F64, time: F64) {
  edge = layout.half_width()
  surface = tint(hour, 0x35356e, 0x102a4e, 0x6c86ad)
  set_fade(pen, horizon_y, 0.0, [
    surface.css(),
    tint(hour, 0x0e2c4e, 0x0a2442, 0x1b4a70).css(),
    "#07203a",
    "#051729",
  ])
  pen.fill_rect(-edge, horizon_y, 2.0 * edge, -horizon_y + 100.0)

  for ripple in 0..60 {
    nearness = scatter(ripple, 5)
    x = (2.0 * scatter(ripple, 4) - 1.0) * edge + 8.0 * (time * 0.4 + F64(ripple)).sin()
    pen.fill_style = color(0xbcd8ff).css(0.06 + 0.05 * (time + F64(ripple)).sin())
    pen.fill_rect(x, horizon_y + 6.0 + 170.0 * nearness * nearness, 14.0 + 40.0 * nearness, 1.2)
  }
}

pub fn draw_rain(pen: Pen, layout: Layout, time: F64) {
  pen.begin_path()
  for drop in 0..140 {
    fall = (scatter(drop, 11) + time * (1.1 + 0.5 * scatter(drop, 12))).floor_mod(1.0)
    x = (2.0 * scatter(drop, 13) - 1.0) * (layout.half_width() + 60.0) - 120.0 * (fall - 0.5)
    y = mix(layout.top(), 0.0, fall)
    pen.move_to(x, y)
    pen.line_to(x - 4.0, y + 22.0)
  }

  outline(pen, "rgb(200 220 255 / 0.22)", 1.0)
}
