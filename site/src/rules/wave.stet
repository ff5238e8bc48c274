// Where a wave lands, said as plainly as it can be. The claims on Bay, Night and Forecast are made
// against this, and none of it is built. It calls none of the game's code, so that a slip there
// can't change the rule too.
import ./current { bay_width }
import ./grid { Lane, lane_count, lane_depth }
import ./jelly { Jelly }

part lemmas/wave

// A running screen draws by the cube of the room that it has left.
pub spec fn pull(stuck: Int, is_shut: Bool) -> Int {
  claim result >= 0

  room = lane_depth - stuck
  if is_shut or room <= 0 { 0 } else { room * room * room }
}

pub spec fn pulls(piles: [[Jelly]], is_shut: [Bool]) -> [Int] {
  require piles.size == lane_count and is_shut.size == lane_count

  range_list(0, lane_count).map(lane => pull(piles[lane].size, is_shut[lane]))
}

// The screens share the bay's width from left to right, each in proportion to its pull.
pub spec fn is_in_share(draws: [Int], lane: Int, offset: Int) -> Bool {
  0 <= lane < draws.size
    and draws[..lane].sum() * bay_width
      <= offset * draws.sum()
      < draws[..lane + 1].sum() * bay_width
}

// The piles once these jellyfish have come in, one after another. Each goes on top of the pile in
// whose share it's drifting, and the shares are worked out afresh for the next.
pub spec fn landed(piles: [[Jelly]], is_shut: [Bool], wave: [Jelly]) -> [[Jelly]] {
  require piles.size == lane_count and is_shut.size == lane_count
  claim result.size == lane_count

  last = wave.last() else return piles
  before = landed(piles, is_shut, wave[..wave.size - 1])
  range_list(0, lane_count).map(lane => {
    if is_in_share(pulls(before, is_shut), lane, last.offset) {
      before[lane] + [last]
    } else {
      before[lane]
    }
  })
}
