import ./sample_bays { bay_with, cells }
import ./sample_nights { ground_called }

fn best_in(piles: [Str]) -> Chain? { best_word(Night.resuming(bay_with(piles), [[]])) }

test "the best word counts a golden jellyfish double" {
  expect best_in(["water", "", "Tide"]) == cells([(2, 0), (2, 1), (2, 2), (2, 3)])
  expect best_in(["xzj"]) is none and best_in([]) is none
}

// INDOOR has a golden jellyfish, and scores 480 to GROUND's 240.
test "the best word counts an answer's 500, until the call lapses" {
  (script, expected) = each(("2 .", true), ("2 . . .", false))
  night = ground_called(script).replay()
  expect (best_word(night).map(chain => search.letters_of(night.bay, chain)) == "ground")
    == expected
}

// The golden TIDE scores 160. WATER scores 150, and wins back one patience. With two waves in all,
// the hint is for the night's last move, where a blackout comes before dawn.
test "the best word is passed over just when it would end in a blackout and another wouldn't" {
  (pumps_shut, expected) = each((2, "tide"), (3, "water"), (4, "tide"))
  var night = Night.resuming(bay_with(["water", "", "Tide"]), List.filled(each(2, 3), []))
  for lane in 0..lane_count { expect night.play(:switch_pump(lane)) }
  expect night.play(:wait) and night.patience == 3
  for lane in 0..pumps_shut { expect night.play(:switch_pump(lane)) }
  expect best_word(night).map(chain => search.letters_of(night.bay, chain)) == expected
}
