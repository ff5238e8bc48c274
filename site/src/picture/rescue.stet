// The boat that takes rescued jellyfish out to sea, and the flight of each word toward it.
import browser
import ./brush { Pen, color, disc, glow, outline, polygon, ramp, trace_circle, trace_line, write }
import ./jellyfish { coat_of }
import ./layout { Layout, Point, horizon_y, lane_width, mix }
import ../rules/jelly { Jelly }

pub const flight_seconds = 2.4

// A word on its way to the boat. It was lifted from these places `age` seconds ago.
pub data Flight { jellies: List<Jelly>, points: Int, starts: List<Point>, age: F64 = 0.0 }

fn mooring(layout: Layout) -> Point {
  Point { x: min(layout.half_width() - 40.0, 540.0), y: horizon_y + 34.0 }
}

pub fn draw_boat(pen: Pen, layout: Layout, rescued: [Jelly], time: F64) {
  pen.save()
  pen.translate(mooring(layout).x, mooring(layout).y + 1.2 * (1.4 * time).sin())
  pen.rotate(0.03 * time.sin())
  draw_tank(pen, rescued)
  pen.fill_style = "#dfe7f2"
  pen.fill_rect(8, -21, 16, 14)
  pen.fill_style = "#ffd77a"
  pen.fill_rect(11, -18, 10, 5)
  trace_line(pen, [Point { x: 16.0, y: -21.0 }, Point { x: 16.0, y: -30.0 }])
  outline(pen, "#dfe7f2", 1.5)
  disc(pen, Point { x: 16.0, y: -31.0 }, 2.0, "#8cf5c8")
  pen.fill_style = "#e0603f"
  polygon(pen, [(-30.0, -7.0), (16.0, -7.0), (34.0, -11.0), (25.0, 3.0), (-27.0, 3.0)])
  pen.restore()
}

// The latest jellyfish can be seen in the tank on deck.
fn draw_tank(pen: Pen, rescued: [Jelly]) {
  glow(
    pen,
    Point { x: -10.0, y: -13.0 },
    34.0,
    color(0x8cf5c8),
    min(F64(rescued.size) / 120.0, 0.5),
  )
  pen.fill_style = "rgb(150 225 255 / 0.35)"
  pen.fill_rect(-26, -20, 31, 13)
  for i, jelly in rescued.last_items(12) {
    spot = Point { x: -22.5 + 4.8 * F64(i % 6), y: -10.5 - 5.5 * F64(i / 6) }
    disc(pen, spot, 2.1, color(coat_of(jelly).body).css())
  }
}

// The jellyfish rise in bubbles and line up to spell their word, and then go on to the boat.
pub fn draw_flight(pen: Pen, layout: Layout, flight: Flight) {
  count = F64(flight.jellies.size)
  size = min(0.85, 8.0 / count)
  line_y = -420.0 - 14.0 * flight.age
  for i, jelly in flight.jellies {
    delay = 0.3 * F64(i) / count
    in_line = Point { x: (F64(i) - (count - 1.0) / 2.0) * (lane_width + 16.0) * size, y: line_y }
    rising = ramp(flight.age - delay, 0.0, 0.5)
    leaving = ramp(flight.age + delay, 1.6, flight_seconds)
    at = flight.starts[i].toward(in_line, rising).toward(mooring(layout), leaving)
    draw_in_bubble(pen, jelly, at, mix(1.0, size, rising) * (1.0 - leaving), 6.0 * flight.age)
  }

  opacity = ramp(flight.age, 0.4, 0.7) - ramp(flight.age, 1.3, 1.7)
  points = "+{flight.points}"
  write(pen, points, Point { x: 0.0, y: line_y + 56.0 }, 30, color(0x8cf5c8).css(opacity))
}

fn draw_in_bubble(pen: Pen, jelly: Jelly, at: Point, size: F64, beat: F64) {
  pen.save()
  pen.translate(at.x, at.y)
  pen.scale(size, size)
  disc(pen, Point { x: 0.0, y: 4.0 }, 39.0, "rgb(16 60 84 / 0.8)")
  outline(pen, "rgb(200 245 255 / 0.8)", 1.6)
  jellyfish.draw_trail(pen, coat_of(jelly), beat)
  jellyfish.draw_bell(pen, coat_of(jelly), beat)
  jellyfish.draw_letter(pen, jelly)
  pen.restore()
}
