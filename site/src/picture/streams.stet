// The water's rush toward each screen, and the places to which it will carry the next wave.
import browser
import ./brush { Pen, color, outline, ramp, scatter, set_fade, trace_line }
import ./facts { Facts }
import ./jellyfish
import ./layout { Layout, Point, lane_width, lane_x, mix, place_in }
import ./motion { Motion }
import ../rules/grid { Lane }

const source_y = -545.0
const straight_y = -290.0
const streak_count = 130

// One screen's water, which comes from this part of the bay's width.
data Stream { lane: Lane, start: F64, share: F64 }

// `across` runs from 0 at the stream's left edge to 1 at its right.
fn Stream.point(self, layout: Layout, across: F64, y: F64) -> Point {
  in_bay = layout.bay_x(@start + across * @share)
  in_lane = lane_x(@lane) + (across - 0.5) * (lane_width - 8.0) * ramp(@share, 0.0, 0.04)
  Point { x: mix(in_bay, in_lane, ramp(y, source_y, straight_y)), y }
}

pub fn draw(pen: Pen, facts: Facts, motion: Motion) {
  var start = 0.0
  for lane, share in motion.shares {
    stream = Stream { lane, start, share }
    draw_band(pen, facts.layout, stream)
    draw_streaks(pen, facts.layout, stream, motion.flow)
    start += share
  }
}

fn draw_band(pen: Pen, layout: Layout, stream: Stream) {
  heights = List.filled_by(15, step => mix(source_y, straight_y, F64(step) / 14.0)) + [0.0]
  left = heights.map(y => stream.point(layout, 0.02, y))
  right = heights.map(y => stream.point(layout, 0.98, y))
  strength = min(0.75 * stream.share, 0.3)
  set_fade(
    pen,
    source_y,
    0.0,
    [0.0, strength, strength].map(opacity => color(0x52d6ff).css(opacity)),
  )
  trace_line(pen, left + right.reversed())
  pen.fill()
}

// The streaks are spread evenly over the bay, so they crowd together where the draw is strong.
fn draw_streaks(pen: Pen, layout: Layout, stream: Stream, flow: F64) {
  for streak in 0..streak_count {
    across = ((F64(streak) + 0.5) / F64(streak_count) - stream.start) / stream.share
    if not (0.0 <= across < 1.0) { continue }
    progress = (scatter(streak, 9) + flow * (0.13 + 0.06 * scatter(streak, 10))).floor_mod(1.0)
    y = mix(source_y, -40.0, progress * (0.45 + 0.55 * progress))
    length = 8.0 + 22.0 * progress
    trace_line(pen, [0.0, 0.5, 1.0].map(part => stream.point(layout, across, y + part * length)))
    outline(pen, color(0xa8ecff).css(0.42 * ramp(progress, 0.0, 0.25)), 1.4)
  }
}

// A dotted line leads from each drifting jellyfish to its outline, on top of the pile that it will
// join.
pub fn draw_forecast(pen: Pen, facts: Facts, motion: Motion) {
  var heights = facts.night.bay.piles.map(pile => Int(pile.size))
  for landing in facts.forecast.landings {
    lane = landing.lane else continue
    sprite = motion.sprites.get(landing.jelly.id) else continue
    place = place_in(lane, heights[lane])
    heights[lane] += 1

    pen.save()
    pen.global_alpha = ramp(sprite.size, 0.5, 0.85)
    draw_route(pen, sprite.at, place, jellyfish.coat_of(landing.jelly), motion.time)
    pen.translate(place.x, place.y)
    jellyfish.draw_outline(pen, landing.jelly)
    pen.restore()
  }
}

fn draw_route(pen: Pen, from: Point, to: Point, coat: jellyfish.Coat, time: F64) {
  (top, bottom) = (from.y + 18.0, to.y - 28.0)
  pen.set_line_dash([0.1, 8.0])
  pen.line_dash_offset = -22.0 * time
  pen.begin_path()
  pen.move_to(from.x, top)
  pen.bezier_curve_to(from.x, top + 34.0, to.x, min(top + 10.0, bottom - 24.0), to.x, bottom)
  outline(pen, color(coat.body).css(0.9), 3.0)
}
