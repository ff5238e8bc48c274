import json
import ./jelly { spelling }
import ./night { Haul, Night }
import ./sample_bays { pile_letters }
import ./sample_nights { after, ground_called, sisals_called }
import ./shift { Shift }

// The score, the patience and the waves that are left.
fn figures(night: Night) -> (Int, Int, Int) {
  (night.score(), night.patience, 24 - night.waves_landed)
}

fn fates(night: Night) -> List<Fate> { night.calls.map(call => call.fate) }

test "the Fish Market calls just after the fourth wave" {
  expect after(Shift(:neap, 20270301), "face insides leaned").replay().calls.is_empty()
  night = ground_called().replay()
  expect night.score() == 970
  expect pile_letters(night.bay).join(" ") == "rirg ool wud i rs at puc htpxl ege"
  expect night.calls == [Call { district: :fish_market, word: "ground", pump: 1, after_wave: 4 }]
}

test "an answer scores 500 more, and lets no wave in" {
  expect figures(ground_called("2 .").replay()) == (970, 11, 19)
  night = ground_called("2 . ground").replay()
  expect figures(night) == (1710, 12, 19) and fates(night) == [:answered(5)]
  expect pile_letters(night.bay)[..4].join(" ") == "ri ol w i"
  expect spelling(night.bay.drifting) == "eer"
  expect (night.bay.arrived, night.bay.stuck(), night.bay.rescued.size) == (54, 23, 28)
}

test "another word that qualified is no answer" {
  night = ground_called("2 . indoor").replay()
  expect figures(night) == (970 + 480, 12, 18) and fates(night) == [:open]
}

test "a pump stays shut through an answer, and is paid for at the next wave" {
  answered = ground_called("2 . 9 ground").replay()
  expect answered.patience == 12 and answered.bay.is_shut[8]
  night = ground_called("2 . 9 ground .").replay()
  expect figures(night) == (1710, 11, 18) and pile_letters(night.bay)[4] == "rsbe"
  expect not night.bay.is_shut.has(true)
}

test "a call can be answered until its third wave, and then doesn't lapse" {
  expect figures(ground_called("2 . . ground").replay()) == (1710, 12, 18)
  night = ground_called("2 . . ground .").replay()
  expect night.patience == 12 and fates(night) == [:answered(6)]
}

test "a lapse costs 2, and leaves its word ordinary" {
  lapsed = ground_called("2 . . .").replay()
  expect figures(lapsed) == (970, 9, 17) and fates(lapsed) == [:lapsed]
  night = ground_called("2 . . . ground").replay()
  expect figures(night) == (1210, 11, 16)
  expect night.open_call() is some(call) and call.district == :lighthouse and call.word == "abases"
}

// INDOOR wins 2 on top of 11. Stopping that at 12 before the lapse would leave 10.
test "a lapse is added up with the wave's gains before the limit applies" {
  expect ground_called("2 . . indoor").replay().patience == 11
}

test "a district doesn't call if no word qualifies" {
  night = after(Shift(:neap, 20270301), "undies anode hest haft").replay()
  expect night.calls.is_empty() and night.score() == 630
}

test "a lapse can cause a blackout" {
  night = sisals_called(". . parcels").replay()
  expect night.ending() == :blackout and night.score() == 700
  expect night.calls
    == [Call { district: :fish_market, word: "sisals", pump: 7, after_wave: 4, fate: :lapsed }]
}

test "a night that was saved before there were calls has none, even once it's saved again" {
  saved = json.decode<Shift>(`{"tide":"storm","seed":5,"moves":["wait","wait","wait"]}`)
  night = json.decode<Shift>(json.encode(after(saved, ". . . parcels"))).replay()
  expect night.calls.is_empty() and figures(night) == (700, 1, 17)
}
