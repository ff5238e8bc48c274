import ./night { Move }

fn best_move(shift: Shift) -> Move {
  :lift(search.best_word(shift.replay().bay) else panic("this swarm opens with words"))
}

test "a word gets away from someone who waits, but not from someone who lifts it" {
  opening = Shift { tide: :neap, seed: 5 }
  lifted = Shift { ..opening, moves: [best_move(opening)] }
  expect one_that_got_away(lifted) is none
  expect one_that_got_away(Shift { ..opening, moves: [:wait] }) == lifted.replay().hauls[0]
}

test "a night with no moves has nothing to report" {
  shift = Shift { tide: :neap, seed: 5 }
  expect one_that_got_away(shift) is none and best_haul(shift.replay()) is none
}
