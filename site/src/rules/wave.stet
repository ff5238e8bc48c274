// Where a wave lands, said as plainly as it can be. The claims on Bay, Night and Forecast are made
// against this, and none of it is built. It calls none of the game's code, so that a slip there
// can't change the rule too.
import ./current { Offset, bay_width }
import ./grid { Lane, lane_count, lane_depth }
import ./jelly { Jelly }

part lemmas/wave

// A running screen draws by the cube of the room that it has left.
pub spec fn pull(stuck: Int, is_shut: Bool) -> Int {
  claim result >= 0

  room = lane_depth - stuck
  if is_shut or room <= 0 { 0 } else { room * room * room }
}

pub spec fn pulls(piles: [[Jelly]], is_shut: [Bool]) -> [Int] {
  require piles.size == lane_count and is_shut.size == lane_count

  range_list(0, lane_count).map(lane => pull(piles[lane].size, is_shut[lane]))
}

// The screens share the bay's width from left to right, each in proportion to its pull.
pub spec fn is_in_share(draws: [Int], lane: Int, offset: Int) -> Bool {
  0 <= lane < draws.size
    and draws[..lane].sum() * bay_width
      <= offset * draws.sum()
      < draws[..lane + 1].sum() * bay_width
}

// The piles once these jellyfish have come in, one after another. Each goes on top of the pile in
// whose share it's drifting, and the shares are worked out afresh for the next.
pub spec fn landed(piles: [[Jelly]], is_shut: [Bool], wave: [Jelly]) -> [[Jelly]] {
  require piles.size == lane_count and is_shut.size == lane_count
  claim result.size == lane_count

  last = wave.last() else return piles
  before = landed(piles, is_shut, wave[..wave.size - 1])
  range_list(0, lane_count).map(lane => {
    if is_in_share(pulls(before, is_shut), lane, last.offset) {
      before[lane] + [last]
    } else {
      before[lane]
    }
  })
}

// Of two running screens, the clearer takes jellyfish from more of the bay, wherever the two stand.
pub proof fn the_clearer_screen_takes_more(
  piles: [[Jelly]],
  is_shut: [Bool],
  clearer: Lane,
  other: Lane,
) {
  require piles.size == lane_count and is_shut.size == lane_count
  require not is_shut[clearer] and not is_shut[other]
  require piles[clearer].size < piles[other].size < lane_depth
  claim stretch(pulls(piles, is_shut), clearer) > stretch(pulls(piles, is_shut), other)

  draws = pulls(piles, is_shut)
  prove draws.sum() <= 216 * lane_count

  // The clearer screen draws at least 7 more. So the exact shares are over three offsets apart, and
  // rounding moves each by less than one.
  stretch_is_in_proportion(draws, clearer)
  stretch_is_in_proportion(draws, other)
}

// How many of the bay's offsets are in a screen's share.
spec fn stretch(draws: [Int], lane: Int) -> Int {
  range_list(0, bay_width).count(offset => is_in_share(draws, lane, offset))
}

// Opening a gap never drives a jellyfish away from it. One that was heading for a screen still is
// once that screen is clearer.
pub proof fn a_gap_drives_nothing_away(
  piles: [[Jelly]],
  is_shut: [Bool],
  lane: Lane,
  cleared: [Jelly],
  offset: Offset,
) {
  require piles.size == lane_count and is_shut.size == lane_count
  require cleared.size <= piles[lane].size and is_in_share(pulls(piles, is_shut), lane, offset)
  claim is_in_share(pulls(piles.with_item_at(lane, cleared), is_shut), lane, offset)

  before = pulls(piles, is_shut)
  after = pulls(piles.with_item_at(lane, cleared), is_shut)

  // Only this screen pulls harder, so its share widens at both edges.
  prove after[lane] >= before[lane]
  prove after == before.with_item_at(lane, after[lane])
  prove after[..lane] == before[..lane]
}
