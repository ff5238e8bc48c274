import json
import test_tabs { BrowserTab, css, wait }
import ../playing { open_game, piles, readout, tap, type_keys }
import ../rules/shift { Shift }

with test_tabs

fn open_storm() -> BrowserTab {
  tab = open_game()
  tab.resize(390, 600)
  tab.click("New night")
  tab.click("Storm")
  tab
}

fn waves_left(tab: BrowserTab) -> Text { tab.texts(css(".night span")).join("") }

test "once the storm has begun, a wave comes every 15 seconds, and spares the chain" {
  set_time_limit(2m)
  tab = open_storm()
  wait(17s)
  expect waves_left(tab) == "24 waves left"
  tab.click("Let it in")
  tap(tab, [(4, 0)])
  traced = readout(tab)
  wait(14s)
  expect waves_left(tab) == "23 waves left"
  wait(2s)
  expect waves_left(tab) == "22 waves left" and readout(tab) == traced
}

test "each wave winds the clock back, and a dialog or a hidden tab stops it" {
  set_time_limit(2m)
  tab = open_storm()
  tab.click("Let it in")
  wait(10s)
  tab.click("Let it in")
  expect tab.texts(css(".seconds")) == ["15 s"]
  tab.click("New night")
  wait(16s)
  tab.click("Back to the bay")
  tab.hide()
  wait(1m)
  tab.show()
  wait(10s)
  expect waves_left(tab) == "22 waves left"
}

test "the other tides wait for ever" {
  set_time_limit(2m)
  tab = open_game()
  tab.click("Let it in")
  wait(17s)
  expect waves_left(tab) == "23 waves left"
}

test "two tabs whose clocks run out together let in one wave, and not two" {
  set_time_limit(2m)
  (first, second) = (open_storm(), open_game())
  second.resize(390, 600)
  first.click("Let it in")
  wait(5700ms)
  expect [first, second].flat_map(tab => tab.texts(css(".seconds"))) == ["10 s", "10 s"]
  wait(12s)
  expect [waves_left(first), waves_left(second)] == ["22 waves left", "22 waves left"]
  expect piles(first) == piles(second)
}

// F, A and X are drifting, and there's no F or X in the piles.
fn open_third_wave() -> BrowserTab {
  tab = open_game()
  tab.resize(390, 600)
  tab.store(:local, "shift", json.encode(Shift { tide: :storm, seed: 5, moves: [:wait, :wait] }))
  tab
}

test "a letter isn't said to be missing once the storm has brought it in" {
  set_time_limit(2m)
  tab = open_third_wave()
  tab.press("f")
  expect readout(tab) == "There's no F on the screens."
  wait(16s)
  expect piles(tab).any(pile => pile.ends_with("F")) and not readout(tab).contains("no F")
}

// The complaints are about a letter, a chain, a word that's too short, and a word that was let go.
test "nothing that was said about one wave is left up after the next" {
  set_time_limit(2m)
  tab = open_third_wave()
  for key in each("x", "r x", "r enter", "? down").words() { tab.press(key) }
  expect tab.count(css(".complaint")) == 1
  wait(16s)
  expect waves_left(tab) == "21 waves left" and tab.count(css(".complaint")) == 0
}

test "a storm's wave doesn't hide that a letter was left out of the word" {
  set_time_limit(2m)
  tab = open_third_wave()
  type_keys(tab, "tzree")
  wait(16s)
  tab.press("enter")
  expect waves_left(tab) == "21 waves left" and readout(tab) == "TREE +80"
}
