import ./sample_bays { bay_with, cells, pile_letters }

// A night whose waves each bring one X, at the right of the bay.
fn night_with(piles: [Str], waves: Size = 20) -> Night {
  wave: List<Drifter> = [Drifter { letter: 'x', offset: 999 }]
  Night.resuming(bay_with(piles), List.filled(waves, wave))
}

fn whole_pile(lane: Lane, size: Int) -> Move { :lift(range(size).map(row => Cell { lane, row })) }

fn range(size: Int) -> List<Int> { List.filled_by(size, i => i) }

test "a night opens with 36 on the screens and a wave in the bay" {
  night = Night(swarm.deal(:neap, 7))
  expect (night.bay.arrived, night.bay.stuck(), night.bay.drifting.size) == (39, 36, 3)
  expect (night.patience, night.score(), night.ending()) == (12, 0, none)
}

test "a word scores by its length, doubled by gold, and lets a wave in" {
  var night = night_with(["sea", "tide", "waTEr", "screen"])
  for lane, size in [3, 4, 5, 6] { expect night.play(whole_pile(lane, size)) }
  expect night.hauls.map(haul => haul.points) == [30, 80, 300, 240]
  expect (night.score(), night.waves_landed, night.bay.drifting.size) == (650, 4, 1)
}

test "a refused word lets no wave in" {
  var night = night_with(["sae"])
  expect not night.play(whole_pile(0, 3))
  expect night.waves_landed == 0
}

test "shut pumps and blocked screens each cost patience, and the pumps restart" {
  var night = night_with(["zzzzzz"])
  for lane in [0, 3, 4] { expect night.play(:switch_pump(lane)) }
  expect night.play(:wait) and night.patience == 9
  expect night.play(:wait) and night.patience == 8
}

test "a screen that the word has just cleared costs nothing" {
  var night = night_with(["seazzz"])
  expect night.play(whole_pile(0, 3)) and night.patience == 12
}

test "a long word wins patience back, up to the limit" {
  var night = night_with(["water", "tide", "waves"])
  expect night.play(:switch_pump(5)) and night.play(:wait) and night.patience == 11
  expect night.play(whole_pile(1, 4)) and night.patience == 11
  expect night.play(whole_pile(0, 5)) and night.patience == 12
  expect night.play(whole_pile(2, 5)) and night.patience == 12
}

test "the night ends in a blackout when patience runs out, even on the last wave" {
  var night = night_with(["zzzzzz"].repeat(6), waves: 2)
  expect night.play(:wait) and night.ending() is none
  expect night.play(:wait) and night.ending() == :blackout
  expect night.score() == 0 and not night.play(:wait)
}

test "dawn comes after the last wave, with a bonus for the patience that's left" {
  var night = night_with(["sea"], waves: 1)
  expect night.play(:switch_pump(2)) and night.play(whole_pile(0, 3))
  expect night.ending() == :dawn and night.score() == 30 + 11 * 25
  expect pile_letters(night.bay)[8] == "x" and night.bay.drifting.is_empty()
}

test "there are three hints" {
  var night = night_with([])
  for _ in 0..3 { expect night.play(:spend_hint) }
  expect not night.play(:spend_hint) and night.waves_landed == 0
}
