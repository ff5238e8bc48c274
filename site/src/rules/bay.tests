import ./sample_bays { bay_with, pile_letters }

test "a wave spreads over an empty intake" {
  var bay = bay_with([], drifting: [('a', 50), ('b', 500), ('c', 950)])
  expect (bay.arrived, bay.drifting.size, bay.stuck()) == (3, 3, 0)
  bay.surge()
  expect pile_letters(bay) == ["a", "", "", "", "b", "", "", "", "c"]
  expect (bay.arrived, bay.drifting.size, bay.stuck()) == (3, 0, 3)
}

test "a gap draws jellyfish from across the bay, until it's filled" {
  piles = ["sssss", "sssss", "sssss", "sssss", "sssss", "sssss", "sssss", "ss", "sssss"]
  var bay = bay_with(piles, drifting: [('a', 300), ('b', 300), ('c', 300)])
  bay.surge()

  // The gap draws 64 parts of 72, then 27 of 35, and then only 8 of 16.
  expect pile_letters(bay)[7] == "ssab" and pile_letters(bay)[4] == "sssssc"
}

test "shutting a pump steers a jellyfish to the next screen" {
  var bay = bay_with([], drifting: [('e', 480)])
  bay.switch_pump(4)
  bay.surge()
  expect pile_letters(bay) == ["", "", "", "e", "", "", "", "", ""]
}

test "jellyfish go on drifting once no screen draws" {
  var bay = bay_with(["sssss"], drifting: [('a', 900), ('b', 900)])
  for lane in 1..lane_count { bay.switch_pump(lane) }
  bay.surge()
  expect pile_letters(bay)[0] == "sssssa" and spelling(bay.drifting) == "b"

  bay.restart_pumps()
  bay.surge()
  expect pile_letters(bay)[8] == "b" and bay.drifting.is_empty()
}
