import test_tabs { css }
import ../playing { drag, face, open_game, saved_night }

with test_tabs

test "the sound stays off after a reload" {
  tab = open_game()
  tab.click("Mute")
  tab.reload()
  tab.click("Unmute")
  expect tab.is_visible("Mute")
}

test "no tool costs the night, however often its key is pressed" {
  set_time_limit(2m)
  tab = open_game()
  drag(tab, face)
  tab.resize(390, 600)
  saved = saved_night(tab)
  for tool in 1..=tab.count(css(".tools button")) {
    for key in ["enter", "space"] {
      tab.focus(css(".tools button:nth-child({tool})"))
      for _ in 0..3 { tab.press(key) }
      expect (tool, key, saved_night(tab)) == (tool, key, saved)
      tab.press("escape")
    }
  }
}
