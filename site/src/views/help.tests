import test_tabs { css, role }
import ../playing { open_game }

with test_tabs

test "the help lists the keys, and Escape closes it" {
  tab = open_game()
  tab.click("How to play")
  tab.click("With a keyboard")
  expect tab.has_text(css("dl.shortcuts"), "Let the wave in")
  tab.press("escape")
  expect not tab.is_visible(role(:dialog))
}

test "the help says that a storm lifts a traced word" {
  tab = open_game()
  tab.click("How to play")
  expect tab.has_text(
    role(:dialog),
    "When its clock runs out, it lifts the word that you've traced.",
  )
}

test "the help explains calls" {
  tab = open_game()
  tab.click("How to play")
  expect tab.has_text(
    role(:dialog),
    "Lifting it scores 500 more, and lets no wave in. After 3 waves the call lapses, and costs 2 patience.",
  )
}

test "the help says what a hint shows" {
  tab = open_game()
  tab.click("How to play")
  expect tab.has_text(role(:dialog), "the best-scoring word that keeps the lights on")
  expect tab.has_text(role(:dialog), "If no word does, it traces the best of all")
}

test "the way back is in sight without scrolling" {
  (width, height) = each((1280, 800), (390, 600))
  tab = open_game()
  tab.resize(width, height)
  tab.click("How to play")
  (button, dialog) = (tab.bounding_box("Back to the bay"), tab.bounding_box(role(:dialog)))
  expect button.y + button.height <= dialog.y + dialog.height
}
