part of wave

// No two shares overlap.
proof fn shares_are_apart(draws: [Int], left: Int, right: Int, offset: Int) {
  require every draw in draws { draw >= 0 }
  require left < right
  claim not (is_in_share(draws, left, offset) and is_in_share(draws, right, offset))
}

// One more jellyfish changes just the pile in whose share it's drifting.
pub proof fn one_more_lands(
  piles: [[Jelly]],
  is_shut: [Bool],
  wave: [Jelly],
  done: Int,
  lane: Lane,
) {
  require piles.size == lane_count and is_shut.size == lane_count and 0 <= done < wave.size
  require is_in_share(pulls(landed(piles, is_shut, wave[..done]), is_shut), lane, wave[done].offset)
  claim every each in 0..lane_count {
    landed(piles, is_shut, wave[..done + 1])[each]
      == if each == lane {
        landed(piles, is_shut, wave[..done])[each] + [wave[done]]
      } else {
        landed(piles, is_shut, wave[..done])[each]
      }
  }

  draws = pulls(landed(piles, is_shut, wave[..done]), is_shut)
  prove every each in 0..lane_count {
    if each != lane { not is_in_share(draws, each, wave[done].offset) }
  } by {
    shares_are_apart(draws, min(each, lane), max(each, lane), wave[done].offset)
  }
}

// Once no screen draws, the rest of the wave changes nothing.
pub proof fn still_water_lands_nothing(
  piles: [[Jelly]],
  is_shut: [Bool],
  wave: [Jelly],
  done: Int,
) {
  require piles.size == lane_count and is_shut.size == lane_count and 0 <= done <= wave.size
  require every draw in pulls(landed(piles, is_shut, wave[..done]), is_shut) { draw == 0 }
  claim landed(piles, is_shut, wave) == landed(piles, is_shut, wave[..done])
  decreases wave.size

  if done < wave.size {
    earlier = wave[..wave.size - 1]
    still_water_lands_nothing(piles, is_shut, earlier, done)
  }
}

// A screen's stretch of the bay is its exact share, to within one offset.
proof fn stretch_is_in_proportion(draws: [Int], lane: Int) {
  require 0 <= lane < draws.size and draws[lane] > 0 and every draw in draws { draw >= 0 }
  claim (stretch(draws, lane) - 1) * draws.sum()
    < draws[lane] * bay_width
    < (stretch(draws, lane) + 1) * draws.sum()

  total = draws.sum()
  first = (draws[..lane].sum() * bay_width + total - 1) / total
  end = (draws[..lane + 1].sum() * bay_width + total - 1) / total
  prove every offset in 0..bay_width { is_in_share(draws, lane, offset) == (first <= offset < end) }
  count_between(bay_width, first, end)
}

proof fn count_between(size: Int, first: Int, end: Int) {
  require 0 <= size and 0 <= first <= end
  claim range_list(0, size).count(offset => first <= offset < end)
    == min(end, size) - min(first, size)
  decreases size

  if size > 0 { count_between(size - 1, first, end) }
}
