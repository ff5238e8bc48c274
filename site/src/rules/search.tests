import ./sample_bays { bay_with, cells }

test "every word in a pile is found, in either direction" {
  bay = bay_with(["star"])
  expect every_word(bay).map(chain => letters_of(bay, chain)).sorted()
    == ["rat", "rats", "star", "tar"]
}

test "the best word counts a golden jellyfish double" {
  bay = bay_with(["water", "", "Tide"])
  expect best_word(bay) == cells([(2, 0), (2, 1), (2, 2), (2, 3)])
  expect best_word(bay_with(["xzj"])) is none and best_word(bay_with([])) is none
}

test "typed letters find each chain that spells them, golden ones first" {
  bay = bay_with(["sea", "", "", "seA", "", "", "sxea"])
  expect chains_spelling(bay, "sea")
    == [cells([(3, 0), (3, 1), (3, 2)]), cells([(0, 0), (0, 1), (0, 2)])]
  expect chains_spelling(bay, "ses").is_empty()
}
