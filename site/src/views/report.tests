import test_tabs { BrowserTab, css, role, wait }
import ../playing {
  dark_districts, drag, face, oasis, open_at, open_game, piles, readout, save_night, type_keys,
}
import ../rules/judging
import ../rules/night { Move }
import ../rules/sample_nights { ground_called, sisals_called, without_calls }

with test_tabs

// Six pumps for two waves use up all the town's patience.
fn cause_blackout(tab: BrowserTab) {
  for _ in 0..2 {
    type_keys(tab, "123456")
    tab.press("down")
  }
}

test "a blackout darkens the whole town, and is reported" {
  set_time_limit(2m)
  tab = open_game()
  drag(tab, face)
  drag(tab, oasis)
  cause_blackout(tab)
  wait(2s)
  expect dark_districts(tab).size == 9 and tab.is_disabled("Shut pump 1")
  wait(1s)
  expect tab.texts(css("dialog h2, .total")) == ["Blackout at 23:20", "230 your best on this tide"]
  expect tab.texts(css("dialog dl div"))[0] == "Best word OASIS, for 150"
  tab.click("Copy result")
  expect tab.copied()
    == "Jellyfish at the Intake: Neap tide, swarm 20270301\nBlackout at 23:20.\n230 points, 9 of 48 rescued"
}

test "a night with no words is reported, and then nothing can be played" {
  tab = open_game()
  cause_blackout(tab)
  wait(3s)

  // TANSIES starts at the golden T, and nothing was lifted, so there's no best word.
  expect tab.texts(css("dialog dl div")) == ["The one that got away TANSIES, for 700"]
  tab.click("See the bay")
  before = piles(tab)
  drag(tab, face)
  type_keys(tab, "rid")
  tab.press("down")
  expect piles(tab) == before and readout(tab) == "Blackout at 22:40."
  tab.click("Report")
  expect tab.is_visible(role(:dialog))
}

// With no calls, 23 moves let in 23 waves, and the last wave costs just its shut pumps.
test "dawn adds the patience that's left to the words" {
  set_time_limit(2m)
  var shift = without_calls(:neap, 5)
  for _ in 0..23 {
    shift.moves.push(
      if judging.best_word(shift.replay()) is some(chain) { :lift(chain) } else { Move.wait }
    )
  }

  tab = open_game()
  save_night(tab, shift)
  expect tab.is_visible("1 wave left")
  type_keys(tab, "12")
  tab.press("down")
  wait(3s)
  words = shift.replay().hauls.sum(haul => haul.points)
  expect tab.texts(css("dialog h2, .total strong"))
    == ["The lights stayed on until dawn", (words + 250).with_commas()]
  expect tab.texts(css("dialog dl div"))[0] == "Patience left 10 × 25 = 250"
}

test "a worse night leaves the record standing" {
  set_time_limit(2m)
  tab = open_game()
  drag(tab, face)
  cause_blackout(tab)
  wait(3s)
  tab.click("Another night")
  expect tab.texts(css(".tides b")) == ["Best 80"]
  tab.click("Neap tide")
  cause_blackout(tab)
  wait(3s)
  expect tab.texts(css(".total")) == ["0 your best is 80"]
}

test "a record that was set while the tab was asleep is left standing too" {
  tab = open_game()
  drag(tab, face)
  tab.store(:local, "records", `{"best":{"neap":5000}}`, is_heard: false)
  cause_blackout(tab)
  wait(3s)
  expect tab.texts(css(".total")) == ["80 your best is 5,000"]
}

fn calls(tab: BrowserTab) -> List<Text> { tab.texts(css("dialog h3, .calls div")) }

test "a call that lapsed is reported with its pump" {
  tab = open_at(sisals_called(". ."))
  type_keys(tab, "parcels")
  tab.press("enter")
  wait(3s)
  expect calls(tab)
    == ["0 of 1 call answered", "The Fish Market SISALS Unanswered Steer with pump 8"]
  tab.click("Copy result")
  expect tab.copied()?.lines().last_items(2).list()
    == ["700 points, 7 of 57 rescued", "0 of 1 call answered"]
}

test "an answered call is reported, and so is one that was still open at a blackout" {
  tab = open_at(ground_called("2 . ground . . ."))
  cause_blackout(tab)
  wait(3s)
  expect calls(tab) == [
    "1 of 2 calls answered",
    "The Fish Market GROUND Answered",
    "The Lighthouse ABIDES Unanswered Steer with pump 1",
  ]
  expect tab.texts(css("dialog dl div"))[0] == "Best word GROUND, for 740"
  expect tab.texts(css(".total")) == ["1,710 your best on this tide"]
}

test "on a small phone, the calls don't push the headline out of sight" {
  tab = open_at(ground_called("2 . ground . . ."))
  tab.resize(320, 568)
  cause_blackout(tab)
  wait(3s)
  expect tab.is_focused("Another night")
  expect tab.bounding_box(css("dialog h2")).y >= tab.bounding_box(role(:dialog)).y
}
