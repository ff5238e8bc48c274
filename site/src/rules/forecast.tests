import ./sample_bays { bay_with, cells }
import ./sample_nights { ground_called }
import ./search

fn crowded_night() -> Night {
  piles = ["xxxx", "xxxx", "xxxx", "xxxx", "xxxx", "xxxx", "xxxx", "tide", "xxxxxx"]
  Night.resuming(bay_with(piles, drifting: [('a', 400), ('b', 400)]), [[], []])
}

test "a traced word draws the wave toward the gap that it would open" {
  night = crowded_night()
  expect Forecast(night, []).landings.map(landing => landing.lane) == [3, 2]
  with_word = Forecast(night, cells([(7, 0), (7, 1), (7, 2), (7, 3)]))
  expect with_word.landings.map(landing => landing.lane) == [7, 7]
  expect with_word.draws == [8, 8, 8, 8, 8, 8, 8, 216, 0]
}

test "a chain that isn't a word changes nothing" {
  night = crowded_night()
  expect Forecast(night, cells([(7, 0), (7, 1), (7, 2)])) == Forecast(night, [])
}

test "it shows what the dark districts will cost, and who'll be left drifting" {
  var night = crowded_night()
  expect Forecast(night, []).patience == 11
  for lane in 0..8 { _ = night.play(:switch_pump(lane)) }
  expect Forecast(night, []).patience == 3
  expect Forecast(night, []).landings.all(landing => landing.lane is none)
}

test "it shows a lapse beforehand, and only the gain for an answer" {
  expect Forecast(ground_called("2 .").replay(), []).patience == 11
  night = ground_called("2 . .").replay()
  expect Forecast(night, []).patience == 9 and not Forecast(night, []).is_answer
  answer = Forecast(night, search.chains_spelling(night.bay, "ground")[0])
  expect answer.is_answer and answer.patience == 12
  expect answer.landings.map(landing => landing.lane) == [none, none, none]
}
