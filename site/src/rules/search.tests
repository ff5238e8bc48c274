import ./sample_bays { bay_with, cells }
import ./sample_nights { ground_called }

test "every word in a pile is found, in either direction" {
  bay = bay_with(["star"])
  expect every_word(bay).map(chain => letters_of(bay, chain)).sorted()
    == ["rat", "rats", "star", "tar"]
}

fn best_in(piles: [Str]) -> Chain? { best_word(Night.resuming(bay_with(piles), [[]])) }

test "the best word counts a golden jellyfish double" {
  expect best_in(["water", "", "Tide"]) == cells([(2, 0), (2, 1), (2, 2), (2, 3)])
  expect best_in(["xzj"]) is none and best_in([]) is none
}

test "typed letters find each chain that spells them, golden ones first" {
  bay = bay_with(["sea", "", "", "seA", "", "", "sxea"])
  expect chains_spelling(bay, "sea")
    == [cells([(3, 0), (3, 1), (3, 2)]), cells([(0, 0), (0, 1), (0, 2)])]
  expect chains_spelling(bay, "ses").is_empty()
}

test "a wave brings the words that begin with, end with or pass through what it lands" {
  survey = Survey(bay_with(["ta", "", "tar", "", "se"]))
  expect survey.words().sorted() == ["rat", "tar"]
  expect survey.words_brought(bay_with(["ta", "", "tars", "", "seat"])).sorted()
    == ["eat", "sea", "seat", "tars"]
  expect Survey(bay_with(["o", "", "d"])).words_brought(bay_with(["o", "l", "d"])) == ["old"]
  expect survey.words_brought(survey.bay).is_empty()
}

// INDOOR has a golden jellyfish, and scores 480 to GROUND's 240.
test "the best word counts an answer's 500, until the call lapses" {
  (script, expected) = each(("2 .", true), ("2 . . .", false))
  night = ground_called(script).replay()
  expect (best_word(night).map(chain => letters_of(night.bay, chain)) == "ground") == expected
}

// The golden TIDE scores 160. WATER scores 150, and wins back one patience. With two waves in all,
// the hint is for the night's last move, where a blackout comes before dawn.
test "the best word is passed over just when it would end in a blackout and another wouldn't" {
  (pumps_shut, expected) = each((2, "tide"), (3, "water"), (4, "tide"))
  var night = Night.resuming(bay_with(["water", "", "Tide"]), List.filled(each(2, 3), []))
  for lane in 0..lane_count { expect night.play(:switch_pump(lane)) }
  expect night.play(:wait) and night.patience == 3
  for lane in 0..pumps_shut { expect night.play(:switch_pump(lane)) }
  expect best_word(night).map(chain => letters_of(night.bay, chain)) == expected
}
