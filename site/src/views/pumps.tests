import test_tabs { BrowserTab, wait }
import ../picture/layout { Point, lane_x, pump_y }
import ../playing {
  color_at, dark_districts, face, landings, open_game, piles, readout, tap, type_keys,
}

with test_tabs

// The ring around a pump is blue while it runs, amber while it's shut, and red at a blocked screen.
fn is_painted_shut(tab: BrowserTab, lane: Int) -> Bool {
  ring = color_at(tab, Point { x: lane_x(lane), y: pump_y + 21.0 })
  ring.r > ring.b and ring.g > 150
}

// Without the sixth screen's 27 parts, X is in the seventh's share when its turn comes.
test "shutting a pump steers a letter, and the pump restarts after the wave" {
  tab = open_game()
  tab.click("Shut pump 6")
  wait(1s)
  expect tab.attribute("Shut pump 6", "aria-pressed") == "true"
  expect is_painted_shut(tab, 5) and not is_painted_shut(tab, 6)
  expect landings(tab)[2] == "golden X is heading for screen 7"

  tab.click("Let it in")
  wait(1s)
  expect piles(tab)[5..7] == ["Screen 6: I N A", "Screen 7: golden P U S golden X"]
  expect tab.attribute("Shut pump 6", "aria-pressed") == "false" and not is_painted_shut(tab, 5)
}

test "a second press starts the pump again, and neither loses the chain" {
  tab = open_game()
  tap(tab, face)
  before = landings(tab)
  tab.click("Shut pump 9")
  expect landings(tab) != before
  tab.click("Shut pump 9")
  expect landings(tab) == before and readout(tab) == "FACE +80"
}

test "with every pump shut, the wave stays in the bay and the next joins it" {
  tab = open_game()
  for pump in 1..=9 { tab.click("Shut pump {pump}") }
  expect landings(tab)[0] == "C has nowhere to go"
  before = piles(tab)
  tab.click("Let it in")
  expect piles(tab) == before and landings(tab).size == 6
}

test "each shut pump darkens its own district, until the wave has landed" {
  tab = open_game()
  tab.click("Shut pump 2")
  tab.click("Shut pump 7")
  wait(2s)
  expect dark_districts(tab) == [2, 7]
  tab.click("Let it in")
  wait(2s)
  expect dark_districts(tab).is_empty()
}

test "a pump is seen to be shut even when its screen is blocked" {
  tab = open_game()
  type_keys(tab, "12345689")
  tab.click("Let it in")
  wait(1s)
  expect piles(tab)[6] == "Screen 7: golden P U S C G golden X" and not is_painted_shut(tab, 6)
  tab.click("Shut pump 7")
  wait(1s)
  expect is_painted_shut(tab, 6)
}
