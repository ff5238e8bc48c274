// What a hint traces on the page, and when it's charged for. Pressing one is in gesture.tests.
import test_tabs { BrowserTab, becomes_true, css, wait }
import ../playing {
  call_board, figures, open_at, open_game, piles, readout, save_night, saved_night, score, shown,
  type_keys,
}
import ../rules/judging
import ../rules/sample_nights { after, without_calls }
import ../rules/shift { Shift }

with test_tabs

fn ask_for_hint(tab: BrowserTab) -> Text {
  tab.press("?")
  shown(tab)
}

test "with patience to spare, a hint is the word with the most points" {
  tab = open_at(Shift(:neap, 20270301))
  tab.click("Hint, 3 left")
  expect readout(tab) == "TANSIES +700"
}

test "a hint passes over a word that would lose the night" {
  tab = open_at(after(Shift(:neap, 105), ". . . . . ."))
  expect ask_for_hint(tab) == "TEENIER +350, 2 → 1"
  tab.click("Lift")
  expect figures(tab) == ["17 waves left", "1 → 0", "350"]
}

test "the word that a hint passed over can still be lifted" {
  tab = open_at(after(Shift(:neap, 105), ". . . . . ."))
  tab.press("?")
  tab.press("escape")
  type_keys(tab, "dungeon")
  expect shown(tab) == "DUNGEON +700, 2 → 0"
  tab.press("enter")
  expect readout(tab) == "Blackout at 00:20."
    and figures(tab) == ["17 waves left", "0 of 12", "700"]
}

test "a hint counts a call that's about to lapse" {
  tab = open_at(after(Shift(:neap, 14), ". . . . . ."))
  expect call_board(tab)[0].contains("PATCH") and call_board(tab)[1].starts_with("Lapses in 1 wave")
  type_keys(tab, "opposes")
  expect shown(tab) == "OPPOSES +700, 3 → 0"
  expect ask_for_hint(tab) == "SECANTS +350, 3 → 1"
}

test "a hint keeps the lights on in a night from before there were calls" {
  tab = open_at(after(without_calls(:neap, 14), ". . . . . ."))
  expect ask_for_hint(tab) is "CANTEENS +480, 3 → 1" | "PLAINEST +480, 3 → 1"
}

test "a hint judges each of a word's chains by itself" {
  tab = open_at(after(Shift(:neap, 38), ". . . . . ."))
  type_keys(tab, "deduces")
  tab.press("right")
  expect shown(tab) == "DEDUCES +700, 3 → 0"
  expect ask_for_hint(tab) == "DEDUCES +350, 3 → 1"
  tab.press("enter")
  expect figures(tab) == ["17 waves left", "1 → 0", "350"]
  saved = saved_night(tab) else panic("the night wasn't saved")
  expect saved.moves.last() is some(:lift(chain)) and chain.last()?.lane == 0
}

test "a hint that's paid for follows the pumps, and moves nothing" {
  set_time_limit(2m)
  tab = open_at(after(Shift(:spring, 56), ". . . . . ."))
  before = piles(tab)
  expect ask_for_hint(tab) == "TINKLED +700, 6 → 1" and tab.is_visible("Hint, 2 left")
  tab.click("Shut pump 7")
  expect ask_for_hint(tab) == "SHEARERS +480, 6 → 1"
  expect tab.count(css("[aria-pressed=true]")) == 1
    and tab.attribute("Shut pump 7", "aria-pressed") == "true"
  tab.click("Shut pump 7")
  expect ask_for_hint(tab) == "TINKLED +700, 6 → 1" and tab.is_visible("Hint, 2 left")
  expect tab.count(css("[aria-pressed=true]")) == 0 and piles(tab) == before
}

test "a storm's clock lifts the hinted answer, and not the word that scores more" {
  set_time_limit(2m)
  tab = open_at(after(Shift(:storm, 57), ". . . . . ."))
  type_keys(tab, "decibel")
  expect shown(tab) == "DECIBEL +700, 3 → 0"
  expect ask_for_hint(tab) == "REEDS +650, 3 → 4"
  expect becomes_true(16s, () => readout(tab) != "REEDS +650")
  expect figures(tab) == ["18 waves left", "4 → 0", "650"]
  expect call_board(tab)[1] == "The call is answered, and no wave came in."
}

test "when every word would lose the night, a hint is the best, until starting pumps saves one" {
  set_time_limit(2m)
  tab = open_at(after(Shift(:neap, 105), ". . . . . ."))
  type_keys(tab, "123456789")
  expect ask_for_hint(tab) == "DUNGEON +700, 2 → 0" and tab.is_visible("Hint, 2 left")
  type_keys(tab, "123456789")
  expect ask_for_hint(tab) == "TEENIER +350, 2 → 1" and tab.is_visible("Hint, 2 left")
}

test "a hint traces a word, and is only paid for once a wave" {
  tab = open_game()
  tab.click("Hint, 3 left")
  hinted = readout(tab)
  tab.press("escape")
  tab.click("Shut pump 1")
  tab.click("Hint, 2 left")
  expect readout(tab) == hinted
  tab.press("enter")
  for _ in 0..2 {
    tab.press("?")
    tab.press("enter")
  }

  expect tab.count(css(".hauls li")) == 3 and tab.is_disabled("Hint, 0 left")
  tab.press("?")
  expect readout(tab) == "There are no hints left tonight."
}

test "a hint that wasn't used has to be paid for again after a wave" {
  tab = open_game()
  tab.press("?")
  tab.press("down")
  expect readout(tab) == "The outlines were for TANSIES. Press again to let the wave in."
  tab.press("down")
  expect tab.count(css(".word")) == 0
  tab.click("Hint, 2 left")
  expect tab.count(css(".word")) == 1 and tab.is_visible("Hint, 1 left")
}

// With no calls, lifting the best word each time leaves this swarm with none after seven waves.
test "a hint costs nothing when there's no word to find" {
  var shift = without_calls(:neap, 44)
  while judging.best_word(shift.replay()) is some(chain) { shift.moves.push(:lift(chain)) }
  tab = open_game()
  save_night(tab, shift)
  tab.click("Hint, 3 left")
  expect readout(tab) == "There's no word to find. Let the next wave in."
  expect tab.is_visible("Hint, 3 left")
}

test "the night's last hint can be seen again after a reload, until it's lifted" {
  set_time_limit(2m)
  tab = open_at(Shift(:neap, 20270301))
  for hinted in ["TANSIES +700", "WOODEN +480"] {
    tab.press("?")
    expect readout(tab) == hinted
    tab.press("enter")
  }

  tab.click("Hint, 1 left")
  expect readout(tab) == "EXCEL +300" and tab.has_text("Hint, 0 left", "Hint ×0")
  tab.reload()
  expect tab.count(css(".word")) == 0
  tab.click("Hint, 0 left")
  expect readout(tab) == "EXCEL +300"
  tab.click("Lift")
  expect score(tab) == "1,480" and tab.is_disabled("Hint, 0 left")
}

test "a hint is charged for again after a wave that left the piles as they were" {
  tab = open_at(Shift(:neap, 20270301))
  before = piles(tab)
  tab.press("?")
  expect readout(tab) == "TANSIES +700" and tab.is_visible("Hint, 2 left")
  type_keys(tab, "<escape> 123456789 <down>")
  expect piles(tab) == before
  expect ask_for_hint(tab) == "TANSIES +700, 3 → 6" and tab.is_visible("Hint, 1 left")
}

test "of words that score the same, a hint is always the same one" {
  set_time_limit(2m)
  (seed, hinted, points, equals) =
    each((6, "REDNESS", 700, "PLEASED PLEASES TRENDED"), (9, "PONDER", 480, "FONDER PROFIT"))
  tab = open_at(Shift(:neap, seed))
  for word in equals.words() {
    type_keys(tab, "<escape> {word.lower_ascii()}")
    expect readout(tab) == "{word} +{points}"
  }

  tab.press("?")
  expect readout(tab) == "{hinted} +{points}"
}

test "a storm's clock lifts a hint that a pump has made fatal, unless it's asked for again" {
  set_time_limit(2m)
  tab = open_at(after(Shift(:storm, 52), ". . . . . ."))
  expect ask_for_hint(tab) == "GUSTIEST +480, 2 → 1"
  tab.click("Shut pump 5")
  expect shown(tab) == "GUSTIEST +480, 2 → 0"
  if each(true, false) {
    expect ask_for_hint(tab) == "RUSTIEST +480, 2 → 1" and tab.is_visible("Hint, 2 left")
  } else {
    wait(16s)
    expect readout(tab) == "Blackout at 00:20." and score(tab) == "480"
  }
}
