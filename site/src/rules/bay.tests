import ./sample_bays { bay_with, cells, pile_letters }

test "a wave spreads over an empty intake" {
  var bay = bay_with([], drifting: [('a', 50), ('b', 500), ('c', 950)])
  expect (bay.arrived, bay.drifting.size, bay.stuck()) == (3, 3, 0)
  bay.surge()
  expect pile_letters(bay) == ["a", "", "", "", "b", "", "", "", "c"]
  expect (bay.arrived, bay.drifting.size, bay.stuck()) == (3, 0, 3)
}

test "a gap draws jellyfish from across the bay, until it's filled" {
  piles = ["sssss", "sssss", "sssss", "sssss", "sssss", "sssss", "sssss", "ss", "sssss"]
  var bay = bay_with(piles, drifting: [('a', 300), ('b', 300), ('c', 300)])
  bay.surge()

  // The gap draws 64 parts of 72, then 27 of 35, and then only 8 of 16.
  expect pile_letters(bay)[7] == "ssab" and pile_letters(bay)[4] == "sssssc"
}

test "shutting a pump steers a jellyfish to the next screen" {
  var bay = bay_with([], drifting: [('e', 480)])
  bay.switch_pump(4)
  bay.surge()
  expect pile_letters(bay) == ["", "", "", "e", "", "", "", "", ""]
}

test "jellyfish go on drifting once no screen draws" {
  var bay = bay_with(["sssss"], drifting: [('a', 900), ('b', 900)])
  for lane in 1..lane_count { bay.switch_pump(lane) }
  bay.surge()
  expect pile_letters(bay)[0] == "sssssa" and spelling(bay.drifting) == "b"

  bay.restart_pumps()
  bay.surge()
  expect pile_letters(bay)[8] == "b" and bay.drifting.is_empty()
}

test "a word is lifted in the order it was traced, and the piles settle" {
  var bay = bay_with(["xtz", "ai", "wd", "ye"])
  bay.lift(cells([(0, 1), (1, 1), (2, 1), (3, 1)]))
  expect spelling(bay.rescued) == "tide"
  expect pile_letters(bay)[..4] == ["xz", "a", "w", "y"]
  expect (bay.arrived, bay.stuck(), bay.rescued.size) == (9, 5, 4)
}

test "a word may take several jellyfish from one pile" {
  var bay = bay_with(["xeelz"])
  bay.lift(cells([(0, 3), (0, 2), (0, 1)]))
  expect spelling(bay.rescued) == "lee" and pile_letters(bay)[0] == "xz"
}

test "anything else is refused, with the reason" {
  var bay = bay_with(["d", "a", "m", "", "p"], drifting: [('e', 400)])
  expect bay.lift(cells([(0, 0), (1, 0), (0, 0)])) fails :broken_chain
  expect bay.lift(cells([(0, 0), (1, 0), (2, 0), (4, 0)])) fails :broken_chain
  expect bay.lift(cells([(0, 0), (1, 0), (2, 0), (3, 0)])) fails :broken_chain
  expect bay.lift(cells([(1, 0), (2, 0)])) fails :too_short
  expect bay.lift([]) fails :too_short
  expect bay.rescued.is_empty()

  var other = bay_with(["d", "m", "a"])
  expect other.lift(cells([(0, 0), (1, 0), (2, 0)])) fails :not_a_word
}

test "lifting from a blocked screen lets it draw again" {
  var bay = bay_with(["seaxxx"])
  expect bay.draw(0) == 0
  bay.lift(cells([(0, 0), (0, 1), (0, 2)]))
  expect bay.draw(0) == 27
}

test "a long chain has to be a word too" {
  along_the_screens = List.filled_by(9, lane => Cell { lane, row: 0 })
  bay = bay_with(["d", "r", "i", "f", "t", "i", "n", "g", "z"])
  expect [5, 6, 7, 8, 9].map(size => bay.flaw(along_the_screens[..size]))
    == [none, some(:not_a_word), some(:not_a_word), none, some(:not_a_word)]
}
