// Where everything is in the picture. It's drawn in its own units, with the origin at the middle of
// the row of screens, and y growing downward as on any canvas.
import ../rules/current { bay_width }
import ../rules/grid { Cell, Lane, lane_count }
import ../rules/jelly { Jelly }

pub const jelly_width = 60.0
pub const lane_width = 52.0
pub const intake_half_width = 246.0

pub const horizon_y = -566.0
pub const drift_y = -478.0
pub const pump_y = 48.0

const bottom_y = 98.0
const least_height = 775.0
const least_width = 500.0

pub data Point { x: F64, y: F64 }

pub fn Point.distance_to(self, other: Point) -> F64 { (other.x - @x).hypot(other.y - @y) }

pub fn Point.toward(self, other: Point, fraction: F64) -> Point {
  Point { x: mix(@x, other.x, fraction), y: mix(@y, other.y, fraction) }
}

pub fn mix(from: F64, to: F64, fraction: F64) -> F64 { from + (to - from) * fraction }

pub fn lane_x(lane: Lane) -> F64 { F64(lane - lane_count / 2) * lane_width }

pub fn center_of(cell: Cell) -> Point { place_in(cell.lane, cell.row) }

// The row may be beyond the last cell, for a jellyfish that's waiting above a pile.
pub fn place_in(lane: Lane, row: Int) -> Point {
  Point { x: lane_x(lane), y: screen_y(lane) - (F64(row) + 0.56) * jelly_width }
}

// Every other screen stands forward, to meet its pile.
pub fn screen_y(lane: Lane) -> F64 { -F64(lane % 2) * jelly_width / 2.0 }

// The canvas's size, in CSS pixels. The intake fills it one way, and the scenery fills the rest.
pub data Layout { width: F64, height: F64 }

pub fn Layout.scale(self) -> F64 { max(min(@width / least_width, @height / least_height), 0.01) }

pub fn Layout.half_width(self) -> F64 { @width / 2.0 / @scale() }

pub fn Layout.top(self) -> F64 { bottom_y - @height / @scale() }

pub fn Layout.to_pixels(self, point: Point) -> Point {
  Point { x: @width / 2.0 + point.x * @scale(), y: (point.y - @top()) * @scale() }
}

pub fn Layout.from_pixels(self, pixel: Point) -> Point {
  Point { x: (pixel.x - @width / 2.0) / @scale(), y: pixel.y / @scale() + @top() }
}

// The point that's this fraction of the way across the open water.
pub fn Layout.bay_x(self, fraction: F64) -> F64 {
  (2.0 * fraction - 1.0) * min(@half_width() - 12.0, 430.0)
}

// Where each drifting jellyfish waits. Neighbors take turns among the rows, to keep them apart. A
// backlog is spaced evenly, since two waves' jellyfish may have come in at the same place.
pub fn Layout.drift_places(self, drifting: [Jelly]) -> List<Point> {
  is_backlog =
    drifting.any(a => drifting.any(b => a.id != b.id and (a.offset - b.offset).abs() < 70))
  drifting.map(jelly => {
    rank = drifting.count(other => (other.offset, other.id) < (jelly.offset, jelly.id))
    evenly = (F64(rank) + 0.5) / F64(drifting.size)
    fraction = if is_backlog { evenly } else { F64(jelly.offset) / F64(bay_width) }
    Point { x: 0.94 * @bay_x(fraction), y: drift_y + if rank % 2 == 0 { 22.0 } else { -22.0 } }
  })
}
