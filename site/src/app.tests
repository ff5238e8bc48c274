import test_tabs { wait }
import ./playing { drag, face, open_game, painted, readout }

with test_tabs

test "the piles are painted as they were dealt" {
  tab = open_game()
  wait(2s)
  expect [0, 1, 2, 3, 4, 5].map(row => painted(tab, (0, row)))
    == ["golden", "vowel", "consonant", "consonant", "consonant", "water"]
  expect [0, 1, 2, 3].map(row => painted(tab, (5, row))) == ["vowel", "consonant", "vowel", "water"]
}

test "the night goes on after a reload" {
  tab = open_game()
  drag(tab, face)
  tab.reload()
  expect readout(tab) == "FACE lifted for 80."
}
