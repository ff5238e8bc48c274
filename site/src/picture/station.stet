// The power station's wall, with a screen and a pump for each lane.
import browser
import math { tau }
import ./brush {
  Pen, color, disc, glow, outline, polygon, set_fade, trace_circle, trace_line, write,
}
import ./layout { Layout, Point, lane_width, lane_x, place_in, pump_y, screen_y }
import ./motion { Motion }
import ../rules/bay { Bay }
import ../rules/grid { Lane, lane_count, lane_depth }

// What the light on a pump and its screen shows.
table PumpLight | hue: Int {
  running       | 0x6fe3ff
  shut          | 0xffb84a
  blocked       | 0xff6b5e
}

fn light_of(bay: Bay, lane: Lane) -> PumpLight {
  // Every switch of a pump shows, and only a screen that draws water looks as if it does.
  claim (result == :shut) == bay.is_shut[lane]
  claim (result == :running) == (bay.draw(lane) > 0)

  if bay.is_shut[lane] { :shut } else if bay.is_blocked(lane) { :blocked } else { :running }
}

pub fn draw(pen: Pen, layout: Layout, bay: Bay, motion: Motion) {
  draw_wall(pen, layout.half_width())
  for lane in 0..lane_count {
    light = light_of(bay, lane)
    draw_limit(pen, lane, bay.piles[lane].size)
    draw_screen(pen, lane, light)
    draw_pump(pen, lane, light, motion.turns[lane])
  }
}

fn draw_wall(pen: Pen, edge: F64) {
  set_fade(pen, 0.0, 100.0, ["#2a3b55", "#131f34"])
  pen.fill_rect(-edge, 8, 2.0 * edge, 92)
  pen.fill_style = "#47607e"
  pen.fill_rect(-edge, 6, 2.0 * edge, 3)

  // On a wide screen, the turbine hall's windows run out to either side.
  for window in 0..((edge - 270.0) / 46.0).ceil().to_int_clamped(0, 100) {
    for side in [-1.0, 1.0] { draw_window(pen, side * (296.0 + 46.0 * F64(window))) }
  }
}

fn draw_window(pen: Pen, x: F64) {
  set_fade(pen, 30.0, 78.0, ["rgb(255 215 122 / 0.3)", "rgb(255 190 100 / 0.08)"])
  pen.begin_path()
  pen.round_rect(x - 11.0, 30, 22, 48, [11.0, 11.0, 1.0, 1.0])
  pen.fill()
  pen.fill_style = "#1e2d45"
  pen.fill_rect(x - 1.0, 30, 2, 48)
  pen.fill_rect(x - 11.0, 52, 22, 2)
}

// A line of floats marks the height at which a pile blocks its screen. It reddens as the pile
// nears.
fn draw_limit(pen: Pen, lane: Lane, stuck: Int) {
  y = place_in(lane, lane_depth - 1).y - 36.0
  fill = match lane_depth - stuck {
    0 => color(PumpLight.blocked.hue).css()
    1 => color(PumpLight.shut.hue).css(0.75)
    else => color(0xbcd8ff).css(0.22)
  }

  for float in -1..=1 {
    pen.fill_style = fill
    pen.fill_rect(lane_x(lane) + 14.0 * F64(float) - 5.0, y, 10, 2.5)
  }
}

fn draw_screen(pen: Pen, lane: Lane, light: PumpLight) {
  (left, top) = (lane_x(lane) - lane_width / 2.0, screen_y(lane) + 2.0)
  pen.fill_style = "#2a3b55"
  pen.fill_rect(left, top, lane_width, 12.0 - top)
  pen.fill_style = "#0a1526"
  pen.fill_rect(lane_x(lane) - 8.0, top, 16, pump_y - top)
  pen.fill_rect(left + 3.0, top, lane_width - 6.0, 14)
  pen.fill_style = color(light.hue).css(0.25)
  if light == :running {
    pen.fill_rect(lane_x(lane) - 4.0, top + 14.0, 8, pump_y - top - 14.0)
  }

  pen.fill_style = color(light.hue).css()
  pen.fill_rect(left + 3.0, top, lane_width - 6.0, 2)
  if light == :shut { draw_shutter(pen, left, top) } else { draw_bars(pen, left, top) }
}

fn draw_bars(pen: Pen, left: F64, top: F64) {
  for bar in 0..8 { pen.fill_rect(left + 4.0 + 6.0 * F64(bar), top, 2, 14) }
}

fn draw_shutter(pen: Pen, left: F64, top: F64) {
  for stripe in 0..4 {
    x = left + 3.0 + 11.0 * F64(stripe)
    polygon(pen, [(x, top + 14.0), (x + 6.0, top), (x + 13.0, top), (x + 7.0, top + 14.0)])
  }
}

fn draw_pump(pen: Pen, lane: Lane, light: PumpLight, turns: F64) {
  center = Point { x: lane_x(lane), y: pump_y }
  tint = color(light.hue)
  glow(pen, center, 32.0, tint, 0.35)
  disc(pen, center, 21.0, "#0a1526")
  outline(pen, tint.css(), 2.5)

  pen.fill_style = tint.css(if light == :running { 0.85 } else { 0.3 })
  for blade in 0..4 {
    angle = tau * (turns + F64(blade) / 4.0)
    pen.begin_path()
    pen.ellipse(
      center.x + 9.0 * angle.cos(),
      center.y + 9.0 * angle.sin(),
      8,
      4,
      angle + 0.5,
      0,
      tau,
    )
    pen.fill()
  }

  disc(pen, center, 3.5, "#dff6ff")
  label = match light {
    :running => "{lane + 1}"
    :shut => "SHUT"
    :blocked => "FULL"
  }

  write(pen, label, Point { x: center.x, y: pump_y + 37.0 }, 14, tint.css())
}
