// The town across the bay. Each district has a row of houses and a landmark, and goes dark with its
// pump.
import browser
import ./brush { Pen, color, glow, polygon, scatter }
import ./landmarks { Lighting, draw_windows }
import ./layout { Layout, Point, horizon_y }
import ./motion { Motion }
import ./signals
import ../rules/districts
import ../rules/grid { Lane, lane_count }
import ../rules/night { Night }

pub fn district_width(layout: Layout) -> F64 {
  2.0 * min(layout.half_width() - 8.0, 470.0) / F64(lane_count)
}

pub fn district_x(layout: Layout, lane: Lane) -> F64 {
  F64(lane - lane_count / 2) * district_width(layout)
}

pub fn draw(pen: Pen, layout: Layout, motion: Motion) {
  width = district_width(layout)
  for lane, level in motion.lights {
    lighting = Lighting { level, time: motion.time }
    pen.save()
    pen.translate(district_x(layout, lane), horizon_y)
    glow(pen, Point { x: 0.0, y: -12.0 }, 0.45 * width + 26.0, color(0xffb85c), 0.3 * level)
    landmarks.draw(pen, districts.lit_by(lane), lighting)
    draw_houses(pen, lane, width, lighting)
    draw_reflection(pen, lane, width, lighting)
    pen.restore()
  }
}

pub fn draw_signal(pen: Pen, layout: Layout, night: Night, time: F64) {
  call = night.call_on_show() else return
  pen.save()
  pen.translate(district_x(layout, Int(call.district)), horizon_y)
  signals.draw(pen, call, night.waves_landed, time)
  pen.restore()
}

fn draw_houses(pen: Pen, lane: Lane, width: F64, lighting: Lighting) {
  count = (width / 16.0).to_int_clamped(1, 20)
  front = width / F64(count)
  for house in 0..count {
    left = F64(house) * front - width / 2.0
    right = left + front - 1.0
    is_before_landmark = (left + front / 2.0).abs() < 22.0
    floors = if is_before_landmark {
      1
    } else {
      1 + (2.6 * scatter(house, lane)).to_int_clamped(0, 2)
    }

    eaves = -4.0 - 7.0 * F64(floors)
    pen.fill_style = color(0x080d1e).toward(color(0x1b1c38), scatter(house, lane + 20)).css()
    polygon(pen, [
      (left, 0.0),
      (left, eaves),
      (left + front / 2.0, eaves - 6.0),
      (right, eaves),
      (right, 0.0),
    ])
    draw_windows(pen, Point { x: left + front / 2.0 - 5.0, y: eaves + 2.5 }, 2, floors, lighting)
  }
}

fn draw_reflection(pen: Pen, lane: Lane, width: F64, lighting: Lighting) {
  pen.fill_style = lighting.lamp(0.9)
  pen.fill_rect(-width / 2.0 + 2.0, -1, width - 4.0, 2.5)
  for glint in 0..14 {
    depth = scatter(glint, lane + 40)
    x = (scatter(glint, lane + 60) - 0.5) * 0.8 * width
      + 3.0 * (1.3 * lighting.time + F64(glint)).sin()
    length = 6.0 + 12.0 * depth
    pen.fill_style = lighting.lamp(0.55 * (1.0 - depth))
    pen.fill_rect(x - length / 2.0, 4.0 + 34.0 * depth, length, 1.4)
  }
}
