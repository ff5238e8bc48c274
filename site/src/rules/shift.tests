import ./sample_bays { cells, pile_letters }

// The spring tide's fifth swarm opens with ALDERS here.
const alders = cells([(6, 1), (7, 0), (6, 0), (5, 0), (5, 1), (6, 2)])

test "a save is read back with every kind of move" {
  saved = `{"tide":"spring","seed":5,"moves":["spend_hint",{"lift":[{"lane":6,"row":1},{"lane":7,"row":0},{"lane":6,"row":0},{"lane":5,"row":0},{"lane":5,"row":1},{"lane":6,"row":2}]},{"switch_pump":2},"wait",{"switch_pump":7}]}`
  night = json.decode<Shift>(saved).replay()
  expect night.hauls.map(haul => haul.word) == ["alders"]
  expect (night.waves_landed, night.patience, night.hints_left) == (2, 11, 2)
  expect night.bay.is_shut.find(true) == 7
}

test "a refused move is left out, and those after it still count" {
  honest = Shift { ..Shift(:spring, 5), moves: [:lift(alders), :wait] }
  tampered = Shift { ..honest, moves: [:lift(alders.reversed())] + honest.moves }
  expect tampered.replay() == honest.replay() and honest.replay().waves_landed == 2
}

test "any night is the same after it's saved and read back" (shift: Shift) {
  expect json.decode<Shift>(json.encode(shift)) == shift
}

// These were recorded from the game. If they change, so does every night that's in progress.
test "each tide deals the swarm that it always has" {
  openings = Tide.all.map(tide => pile_letters(Shift(tide, 5).replay().bay).join(" "))
  expect openings == [
    "hllt eewii anrri itp ontt cat ssep aaed iche",
    "amb atd airt etn cog erig das llsc oni",
    "ipim rdrs arcsa tui rape sass ercl teeh tbte",
  ]

  last_waves = Tide.all.map(
    tide => swarm.deal(tide, 5).waves[23].map(drifter => "{Char(drifter.letter)}").join("")
  )
  expect last_waves == ["mtese", "edalehr", "uoils"]
}
