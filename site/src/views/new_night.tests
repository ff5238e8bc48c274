import test_tabs { css }
import ../playing { drag, face, ledger, open_game, piles, readout, tap, type_keys }

with test_tabs

test "backing out keeps the night, and keys don't reach it meanwhile" {
  tab = open_game()
  drag(tab, face)
  before = piles(tab)
  tab.click("New night")
  expect tab.is_visible("Choosing a tide gives up the night that you're playing.")
  type_keys(tab, "r1")
  tab.press("down")
  tab.press("escape")
  expect piles(tab) == before and readout(tab) == "FACE lifted for 80."
}

test "a new tide starts afresh, without the chain that was being traced" {
  tab = open_game()
  drag(tab, face)
  tap(tab, [(0, 0)])
  tab.click("New night")
  tab.click("Spring tide")
  expect ledger(tab) == "34 arrived, 4 drifting, 30 stuck, 0 rescued"
    and tab.count(css(".word")) == 0
}

test "today's swarm is the one that the page opened with, and any other is different" {
  tab = open_game()
  todays = piles(tab)
  tab.click("New night")
  tab.click("Neap tide")
  expect piles(tab) != todays
  tab.click("New night")
  expect tab.is_checked("Today's swarm, the same for everyone")
  tab.click("Neap tide")
  expect piles(tab) == todays
}

test "a night that's given up sets no record" {
  tab = open_game()
  drag(tab, face)
  tab.click("New night")
  tab.click("Neap tide")
  tab.click("New night")
  expect tab.count(css(".tides button")) == 3 and tab.count(css(".tides b")) == 0
}

test "a second Enter on New night doesn't give up the night" {
  tab = open_game()
  drag(tab, face)
  tab.press_in("New night", "enter")
  tab.press("enter")
  expect tab.texts(css(".hauls li")) == ["FACE 80"]
}
