import test_tabs { css, wait }
import ./playing { drag, face, open_game, painted, readout }

with test_tabs

test "the piles are painted as they were dealt" {
  tab = open_game()
  wait(2s)
  expect [0, 1, 2, 3, 4, 5].map(row => painted(tab, (0, row)))
    == ["golden", "vowel", "consonant", "consonant", "consonant", "water"]
  expect [0, 1, 2, 3].map(row => painted(tab, (5, row))) == ["vowel", "consonant", "vowel", "water"]
}

test "the night goes on after a reload" {
  tab = open_game()
  drag(tab, face)
  tab.reload()
  expect readout(tab) == "FACE lifted for 80."
}

const warning = "Your changes couldn't be saved on this device."

// Whether it can be read is for test/contrast.mjs.
test "a hint can be seen and lifted while the warning about saving is up" {
  set_time_limit(2m)
  (width, height) = each((390, 664), (320, 568), (1280, 800))
  tab = open_game()
  tab.resize(width, height)
  tab.set_storage_full(true)
  tab.click("Let it in")
  expect tab.is_visible(warning)
  tab.click("Hint, 3 left")
  expect not tab.bounding_box(css("#notices")).overlaps(tab.bounding_box(css(".word")))
  tab.click("Lift")
  expect readout(tab).contains("lifted for") and tab.is_visible(warning)
  tab.click("Dismiss")
  expect not tab.is_visible(warning)
}
