// How a landmark calls across the bay, and celebrates an answer. Each is drawn with the landmark's
// foot at the origin, and neither needs the district's power.
import browser
import ./brush { Pen, color, disc, glow, outline, polygon, ramp, set_fade, trace_circle }
import ./landmarks { around }
import ./layout { Point }
import ../rules/call { Call }

const lamp = Point { x: 0.0, y: -46.0 }

pub fn draw(pen: Pen, call: Call, waves_landed: Size, time: F64) {
  match call.fate {
    :open if call.is_on_last_wave(waves_landed) => draw_beacon(pen, 0xff6b5e, 1.3 * time)
    :open => draw_beacon(pen, 0xff9ad5, 0.55 * time)
    :answered(_) => draw_fireworks(pen, time)
    :lapsed => {}
  }
}

// Rings spread from a lamp, which throws a short beam over the water.
fn draw_beacon(pen: Pen, hue: Int, beats: F64) {
  light = color(hue)
  set_fade(pen, lamp.y, 90.0, [0.55, 0.25, 0.0].map(opacity => light.css(opacity)))
  sweep = 26.0 * (2.0 * beats).sin()
  polygon(pen, [(lamp.x, lamp.y), (sweep - 44.0, 90.0), (sweep + 44.0, 90.0)])
  for ring in 0..3 {
    age = (beats + F64(ring) / 3.0).floor_mod(1.0)
    trace_circle(pen, lamp, 8.0 + 48.0 * age)
    outline(pen, light.css(1.0 - age), 2.5)
  }

  glow(pen, lamp, 26.0, light, 0.9)
  disc(pen, lamp, 5.0, light.toward(color(0xffffff), 0.5).css())
}

fn draw_fireworks(pen: Pen, time: F64) {
  glow(pen, lamp, 46.0, color(0x8cf5c8), 0.55)
  for rocket, (x, y, hue) in [
    (-24.0, -66.0, 0xffd77a), (0.0, -80.0, 0x8cf5c8), (24.0, -62.0, 0xff9ad5),
  ] {
    age = (0.6 * time + 0.2 + 0.3 * F64(rocket)).floor_mod(1.0)
    sparkle = color(hue).css(1.0 - ramp(age, 0.6, 1.0))
    center = Point { x, y: y + 8.0 * age * age }
    for spark in 0..14 {
      reach = (if spark % 2 == 0 { 28.0 } else { 18.0 }) * age.sqrt()
      disc(pen, around(center, reach, F64(spark) / 14.0), 2.2, sparkle)
    }
  }
}
