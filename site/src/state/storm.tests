import test_tabs { BrowserTab, becomes_true, css, wait }
import ../playing {
  expect_no_surprise, figures, hold, ledger, open_at, open_game, patience, piles, point_to, readout,
  save_night, saved_night, score, tap, type_keys, waves_left,
}
import ../rules/sample_nights { after, sisals_called, without_calls }
import ../rules/shift { Shift }

with test_tabs

fn open_storm() -> BrowserTab {
  tab = open_game()
  tab.resize(390, 600)
  tab.click("New night")
  tab.click("Storm")
  tab
}

test "once the storm has begun, a wave comes every 15 seconds, and spares the chain" {
  set_time_limit(2m)
  tab = open_storm()
  wait(17s)
  expect waves_left(tab) == "24 waves left"
  tab.click("Let it in")
  tap(tab, [(4, 0)])
  traced = readout(tab)
  wait(14s)
  expect waves_left(tab) == "23 waves left"
  wait(2s)
  expect waves_left(tab) == "22 waves left" and readout(tab) == traced
}

test "each wave winds the clock back, and a dialog or a hidden tab stops it" {
  set_time_limit(2m)
  tab = open_storm()
  tab.click("Let it in")
  wait(10s)
  tab.click("Let it in")
  expect tab.texts(css(".seconds")) == ["15 s"]
  tab.click("New night")
  wait(16s)
  tab.click("Back to the bay")
  tab.hide()
  wait(1m)
  tab.show()
  wait(10s)
  expect waves_left(tab) == "22 waves left"
}

test "the other tides wait for ever" {
  set_time_limit(2m)
  tab = open_game()
  tab.click("Let it in")
  wait(17s)
  expect waves_left(tab) == "23 waves left"
}

test "two tabs whose clocks run out together let in one wave, and not two" {
  set_time_limit(2m)
  (first, second) = (open_storm(), open_game())
  second.resize(390, 600)
  first.click("Let it in")
  wait(5700ms)
  expect [first, second].flat_map(tab => tab.texts(css(".seconds"))) == ["10 s", "10 s"]
  wait(12s)
  expect [waves_left(first), waves_left(second)] == ["22 waves left", "22 waves left"]
  expect piles(first) == piles(second)
}

// This night has no calls, so that no lapse adds to what the clock's waves cost.
const quiet_storm = without_calls(:storm, 5)

// F, A and X are drifting, and a capital is golden.
//
//     lane  0      1      2      3     4     5      6     7      8
//           Ipima  rdrse  arcsa  tuib  raPe  sassi  ercl  teehs  tbter
fn open_third_wave() -> BrowserTab { open_at(after(quiet_storm, ". .")) }

const tree: List<(Int, Int)> = [(7, 0), (6, 1), (7, 1), (7, 2)]

test "a letter isn't said to be missing once the storm has brought it in" {
  set_time_limit(2m)
  tab = open_third_wave()
  tab.press("f")
  expect readout(tab) == "There's no F on the screens."
  wait(16s)
  expect piles(tab).any(pile => pile.ends_with("F")) and not readout(tab).contains("no F")
}

// The complaints are about a letter, a chain, a word that's too short, and a word that was let go.
test "nothing that was said about one wave is left up after the next" {
  set_time_limit(2m)
  tab = open_third_wave()
  type_keys(tab, each("x", "rx", "r <enter>", "? <down>"))
  expect tab.count(css(".complaint")) == 1
  wait(16s)
  expect waves_left(tab) == "21 waves left" and tab.count(css(".complaint")) == 0
}

test "a storm's wave doesn't hide that a letter was left out of the word" {
  set_time_limit(2m)
  tab = open_third_wave()
  type_keys(tab, "tzre")
  wait(16s)
  tab.press("e")
  tab.press("enter")
  expect waves_left(tab) == "21 waves left" and readout(tab) == "TREE +80"
}

test "the town survives the clock if the gauge says that it will" {
  set_time_limit(2m)
  tab = open_at(after(quiet_storm, ". . . . . ."))
  type_keys(tab, "parcels")
  expect patience(tab) == "3 → 1"
  wait(16s)
  expected: List<Text> = [
    "17 waves left",
    "1 → 0",
    "700",
    "60 arrived, 3 drifting, 50 stuck, 7 rescued",
  ]
  expect figures(tab) + [ledger(tab)] == expected
  tab.reload()
  expect figures(tab) + [ledger(tab)] == expected
}

test "the clock lifts a traced word, with one wave, and starts again" {
  set_time_limit(2m)
  tab = open_third_wave()
  tap(tab, tree)
  expect becomes_true(16s, () => waves_left(tab) == "21 waves left")
  expect readout(tab) == "TREE lifted for 80." and tab.texts(css(".seconds")) == ["15 s"]
  expect [4, 6, 7].map(lane => piles(tab)[lane])
    == ["Screen 5: R A golden P E F", "Screen 7: E C L golden X", "Screen 8: H S A"]
  wait(14s)
  expect waves_left(tab) == "21 waves left"
}

// A drag that carried on would add to the word that's typed next, or lift it, or let it go.
test "a drag is over once the clock has lifted its word" {
  set_time_limit(2m)
  tab = open_third_wave()
  hold(tab, tree)
  wait(16s)
  (typed, shown) = each(("", "TREE lifted for 80."), ("arc", "ARC +30"))
  type_keys(tab, typed)
  for place in [(7, 1), (8, 1), (6, 2), (3, 3), (2, 3)] { point_to(tab, place) }
  expect readout(tab) == shown
  tab.pointer_up()
  expect readout(tab) == shown and tab.count(css(".complaint")) == 0
  expect waves_left(tab) == "21 waves left"
}

test "the clock lifts a word from which a letter was left out, and forgets that letter" {
  set_time_limit(2m)
  tab = open_third_wave()
  type_keys(tab, "tzree")
  expect readout(tab) == "TREE +80"
  wait(16s)
  expect readout(tab) == "TREE lifted for 80."
  type_keys(tab, "arc")
  tab.press("enter")
  expect score(tab) == "110" and waves_left(tab) == "20 waves left"
}

test "letters that are typed after the clock has lifted a word begin another" {
  set_time_limit(2m)
  tab = open_at(after(Shift(:storm, 20270109), "."))
  type_keys(tab, "rat")
  wait(16s)
  expect readout(tab) == "RAT lifted for 60." and waves_left(tab) == "22 waves left"
  type_keys(tab, "ion")
  expect readout(tab) == "ION +60"
}

test "with a chain that isn't a word, the clock waits, and the chain and its drag carry on" {
  set_time_limit(2m)
  tab = open_third_wave()
  is_dragged = each(false, true)
  if is_dragged { hold(tab, tree[..3]) } else { type_keys(tab, "tre") }
  wait(16s)
  expect score(tab) == "0" and waves_left(tab) == "21 waves left"
  expect piles(tab)[3] == "Screen 4: T U I B F" and readout(tab) == "TRE"
  if is_dragged {
    point_to(tab, tree[3])
    tab.pointer_up()
    expect score(tab) == "80"
  }
}

type Tracing = nothing | no_word | keys | keys_with_slip | other_chain | hint | taps | held_drag

fn trace_by(tab: BrowserTab, tracing: Tracing) {
  match tracing {
    :nothing => {}
    :no_word => type_keys(tab, "tre")
    :keys => type_keys(tab, "parcels")
    :keys_with_slip => type_keys(tab, "parzcels")
    :other_chain => {
      type_keys(tab, "tree")
      tab.press("right")
    }
    :hint => tab.press("?")
    :taps => tap(tab, tree)
    :held_drag => hold(tab, tree)
  }
}

// After six waits every screen is blocked, so a wait ends the night. After two, a pump is shut.
test "a wave that the clock lets in does just what was forecast" {
  set_time_limit(4m)
  shift = each(after(quiet_storm, ". . . . . ."), after(quiet_storm, ". . 4"))
  tracing = each(Tracing.all)
  tab = open_at(shift)
  trace_by(tab, tracing)
  expect tab.is_enabled("Lift") == (tracing is not :nothing | :no_word)
  expect_no_surprise(tab, () => wait(16s))
  expect waves_left(tab) == "{23 - shift.replay().waves_landed} waves left"
}

// The tab missed a pump being shut, so what it showed was never a forecast of the saved night.
test "a tab that catches up as its clock runs out has time to see the new forecast" {
  set_time_limit(2m)
  tab = open_third_wave()
  trace_by(tab, each(Tracing.nothing, Tracing.keys))
  unseen = after(quiet_storm, ". . 4")
  save_night(tab, unseen, is_heard: false)
  wait(29s)
  expect saved_night(tab) == unseen
  expect_no_surprise(tab, () => wait(3s))
  expect waves_left(tab) == "21 waves left"
}

test "the clock lifts a traced answer, lets no wave in, and starts again" {
  set_time_limit(2m)
  tab = open_at(sisals_called("8 ."))
  type_keys(tab, "sisals")
  expect patience(tab) == "8 → 10"
  expect becomes_true(16s, () => score(tab) == "740")
  expect figures(tab) == ["19 waves left", "10 → 5", "740"]
    and tab.texts(css(".seconds")) == ["15 s"]
  expect piles(tab)[5..7] == ["Screen 6: S A", "Screen 7: E R C"]
  wait(14s)
  expect waves_left(tab) == "19 waves left"
}

test "an answer that the player lifts winds the clock back too, in every tab" {
  set_time_limit(2m)
  (tab, other) = (open_at(sisals_called("8 .")), open_game())
  other.resize(390, 600)
  type_keys(tab, "sisals")
  wait(6s)
  tab.press("enter")
  expect [tab, other].flat_map(each => each.texts(css(".seconds"))) == ["15 s", "15 s"]
}

test "a lapse that the clock brings on is on the gauge beforehand" {
  set_time_limit(2m)
  tab = open_at(sisals_called(". ."))
  type_keys(tab, "parcels")
  expect patience(tab) == "3 → 0"
  expect_no_surprise(tab, () => wait(16s))
  expect readout(tab) == "Blackout at 00:20." and score(tab) == "700"
}
