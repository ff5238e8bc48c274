// How the water divides among the screens, and where it carries a jellyfish.
//
// All the water in the bay goes through the screens, in order from left to right. So a screen that
// draws a third of the water draws it from a third of the bay's width, and takes whatever is
// drifting there.
import ./grid { Lane, lane_count, lane_depth }

pub const bay_width = 1000

// What an empty screen draws.
const strongest_draw = lane_depth * lane_depth * lane_depth

// A distance from the bay's left shore.
pub type Offset = Int where 0 <= it < bay_width

pub data Screen { stuck: Size, is_shut: Bool }

// How hard a screen pulls. It rises steeply with the room that's left, so that a gap is a rush.
pub fn Screen.draw(self) -> Size {
  claim (result == 0) == (@is_shut or @stuck >= lane_depth)

  if @is_shut or @stuck >= lane_depth { return 0 }
  room = lane_depth - @stuck
  room * room * room
}

pub proof fn clearer_screens_draw_more(clearer: Screen, other: Screen) {
  claim if not clearer.is_shut and clearer.stuck < min(other.stuck, lane_depth) {
    clearer.draw() > other.draw()
  }
}

// The lane whose water passes through `offset`, or none if no water is moving.
pub fn destination(draws: [Size], offset: Offset) -> Lane? {
  require draws.size == lane_count and draws.all(draw => draw <= strongest_draw)
  claim never panics
  claim (result is none) == draws.all(draw => draw == 0)
  claim if result is some(lane) { draws[lane] > 0 }

  // The offset is in that lane's share of the bay.
  claim if result is some(lane) {
    draws[..lane].sum() * bay_width <= offset * draws.sum() < draws[..lane + 1].sum() * bay_width
  }

  total: Int = draws.sum()
  var so_far = 0
  for lane, draw in draws {
    so_far += draw
    if offset * total < so_far * bay_width { return lane }
  }

  none
}
