import ./sample_bays { bay_with, cells }

test "every word in a pile is found, in either direction" {
  bay = bay_with(["star"])
  expect every_word(bay).map(chain => letters_of(bay, chain)).sorted()
    == ["rat", "rats", "star", "tar"]
}

test "typed letters find each chain that spells them, golden ones first" {
  bay = bay_with(["sea", "", "", "seA", "", "", "sxea"])
  expect chains_spelling(bay, "sea")
    == [cells([(3, 0), (3, 1), (3, 2)]), cells([(0, 0), (0, 1), (0, 2)])]
  expect chains_spelling(bay, "ses").is_empty()
}

test "a wave brings the words that begin with, end with or pass through what it lands" {
  survey = Survey(bay_with(["ta", "", "tar", "", "se"]))
  expect survey.words().sorted() == ["rat", "tar"]
  expect survey.words_brought(bay_with(["ta", "", "tars", "", "seat"])).sorted()
    == ["eat", "sea", "seat", "tars"]
  expect Survey(bay_with(["o", "", "d"])).words_brought(bay_with(["o", "l", "d"])) == ["old"]
  expect survey.words_brought(survey.bay).is_empty()
}
