import ./judging
import ./sample_bays { bay_with, cells }
import ./sample_nights { after, ground_called }

fn best_move(shift: Shift) -> Move {
  :lift(judging.best_word(shift.replay()) else panic("this swarm opens with words"))
}

test "a word gets away from someone who waits, but not from someone who lifts it" {
  opening = Shift(:neap, 5)
  lifted = Shift { ..opening, moves: [best_move(opening)] }
  expect one_that_got_away(lifted) is none
  expect one_that_got_away(after(opening, ".")) == lifted.replay().hauls[0]
}

test "a night with no moves has nothing to report" {
  shift = Shift(:neap, 5)
  expect one_that_got_away(shift) is none and best_haul(shift.replay()) is none
}

const first_pile = cells([(0, 0), (0, 1), (0, 2), (0, 3), (0, 4)])

// The golden WATER is worth 300, the golden BLUE 160, and the plain WATER only 150.
test "a word that was lifted without its gold neither gets away, nor hides one that did" {
  night = Night.resuming(bay_with(["water", "", "Water", "", "Blue"]), [[]])
  expect best_missed(night, [:lift(first_pile)])
    == Haul { word: "blue", points: 160, is_golden: true }
}

test "the best word is the one that scored most, and not the longest" {
  var night = Night.resuming(bay_with(["water", "", "Blue"]), [[], []])
  expect night.play(:lift(first_pile))
    and night.play(:lift(cells([(2, 0), (2, 1), (2, 2), (2, 3)])))
  expect best_haul(night)?.word == "blue"
}

test "an answer's 500 counts toward the best word, and toward the one that got away" {
  ground = Haul { word: "ground", points: 740, is_golden: false }
  expect best_haul(ground_called("2 . ground").replay()) == ground
  expect one_that_got_away(ground_called("2 . . .")) == ground
}
