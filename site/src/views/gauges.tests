import test_tabs { BrowserTab, css, wait }
import ../playing {
  canvas, drag, face, ledger, oasis, open_game, patience, readout, score, tap, type_keys,
}

with test_tabs

fn clock(tab: BrowserTab) -> Text { tab.texts(css(".night p")).join("") }

fn lamps(tab: BrowserTab) -> List<Int> {
  ["lit", "losing", "gaining"].map(kind => tab.count(css(".lamps .{kind}")))
}

test "the figures follow the words that are lifted" {
  tab = open_game()
  expect [clock(tab), patience(tab), score(tab)] == ["22:00 24 waves left", "12 of 12", "0"]
  expect ledger(tab) == "39 arrived, 3 drifting, 36 stuck, 0 rescued"
  drag(tab, face)
  drag(tab, oasis)
  expect [clock(tab), patience(tab), score(tab)] == ["22:40 22 waves left", "12 of 12", "230"]
  expect ledger(tab) == "45 arrived, 3 drifting, 33 stuck, 9 rescued"
  expect tab.attribute(css(".track div"), "style") == "width: 8%;"
  expect tab.texts(css(".hauls li")) == ["OASIS 150", "FACE 80"]
}

test "the price of shut pumps is shown before it's paid, and so is a long word's reward" {
  tab = open_game()
  tab.click("Shut pump 6")
  expect readout(tab) == "The lights are out in the Hospital, which costs 1 patience a wave."
  tab.click("Shut pump 1")
  expect readout(tab) == "The lights are out in 2 districts, which costs 2 patience a wave."
  expect patience(tab) == "12 → 10" and lamps(tab) == [10, 2, 0]
  tab.click("Let it in")
  expect patience(tab) == "10 of 12" and lamps(tab) == [10, 0, 0]
  tap(tab, oasis)
  expect patience(tab) == "10 → 11" and lamps(tab) == [10, 0, 1]
}

test "the clock passes midnight" {
  expect [5, 6, 24].map(waves => clock_time(waves)) == ["23:40", "00:00", "06:00"]
}

test "the figures stay on the screen, and clear of the pumps and the piles" {
  set_time_limit(2m)
  tab = open_game()
  for (width, height) in [
    (320, 568), (390, 844), (844, 390), (820, 1180), (860, 660), (1920, 1080),
  ] {
    tab.resize(width, height)
    wait(1s)
    expect not tab.overflows_horizontally(css("html"))
    (first, last) = (tab.bounding_box("Shut pump 1"), tab.bounding_box("Shut pump 9"))
    intake = test_tabs.BoundingBox {
      ..tab.bounding_box(canvas()),
      x: first.x,
      width: last.x + last.width - first.x,
    }

    for box in tab.bounding_boxes(css(".gauge, .ledger, .word-bar button")) {
      expect not box.overlaps(intake)
      expect box.x >= 0.0 and box.x + box.width <= F64(width) and box.y + box.height <= F64(height)
    }
  }
}

test "a wave that no screen drew is still counted as drifting" {
  tab = open_game()
  type_keys(tab, "123456789")
  tab.click("Let it in")
  expect ledger(tab) == "42 arrived, 6 drifting, 36 stuck, 0 rescued"
  wait(1s)
  tab.click("Let it in")
  expect ledger(tab) == "45 arrived, 3 drifting, 42 stuck, 0 rescued"
}

test "letting the wave in past a traced word can't spring a blackout" {
  tab = open_game()
  type_keys(tab, "123456")
  tab.click("Let it in")
  type_keys(tab, "123456oasis")
  expect patience(tab) == "6 → 1"
  wait(1s)
  tab.click("Let it in")
  expect [clock(tab), patience(tab)] == ["22:20 23 waves left", "6 → 0"]
}
