import json
import test_tabs { css, open_blank_tab, wait }
import ../playing {
  drag, face, ledger, oasis, open_game, piles, readout, save_night, save_text, saved_night, tap,
  type_keys,
}
import ../rules/grid { Cell }
import ../rules/sample_nights { after }

with test_tabs

test "two tabs play one night, and a move in one lets go of the other's chain" {
  set_time_limit(2m)
  (first, second) = (open_game(), open_game())
  tap(second, face)
  drag(first, face)
  expect readout(second) == "FACE lifted for 80." and second.is_disabled("Lift")
  drag(second, oasis)
  expect first.texts(css(".hauls li")) == ["OASIS 150", "FACE 80"] and piles(first) == piles(second)
}

// A tab that's frozen, or in the browser's back and forward cache, misses what the others save.
test "a tab that has been asleep doesn't undo what was played in another" {
  tab = open_game()
  further_on = after(Shift(:neap, 20270301), ". . .")
  save_night(tab, further_on, is_heard: false)
  tab.click("Shut pump 1")
  expect saved_night(tab) == further_on and tab.is_visible("21 waves left")
}

type Act = lift | let_wave_in | switch_pump | hint | wait_for_storm | new_night

// The night that the tab last saw is a storm, so that its clock can act too.
test "whatever a tab that's behind does, it saves nothing and catches up" {
  set_time_limit(2m)
  seen = after(Shift(:storm, 5), ".")
  unseen = each(after(seen, "."), Shift(:spring, 7))
  tab = open_game()
  tab.resize(390, 600)
  for act in Act.all {
    save_night(tab, seen)
    save_night(tab, unseen, is_heard: false)
    match act {
      :lift => {
        type_keys(tab, "tree")
        tab.press("enter")
      }
      :let_wave_in => tab.click("Let it in")
      :switch_pump => tab.click("Shut pump 1")
      :hint => tab.click("Hint, 3 left")
      :wait_for_storm => wait(16s)
      :new_night => {
        tab.click("New night")
        tab.click("Neap tide")
      }
    }

    expect (act, saved_night(tab)) == (act, some(unseen))
    expect ledger(tab).starts_with("{unseen.replay().bay.arrived} arrived")
    expect tab.count(css(".word")) == 0
  }
}

test "a save that's been tampered with can't break a rule" {
  tab = open_blank_tab()
  tab.set_frame_rate(2)

  // The first is unreadable. The second lifts RID from three jellyfish that don't touch.
  rid = [Cell { lane: 4, row: 0 }, Cell { lane: 0, row: 1 }, Cell { lane: 4, row: 2 }]
  cheat = json.encode(Shift { ..Shift(:neap, 20270301), moves: [:lift(rid)] })
  save_text(tab, each(`{"tide":"neap","seed":-4}`, cheat))
  tab.visit("/")
  expect ledger(tab) == "39 arrived, 3 drifting, 36 stuck, 0 rescued"
}

test "the game can still be played when nothing can be saved" {
  tab = open_game()

  // The save that's left behind, if there's one, mustn't be taken for another tab's.
  if each(false, true) { type_keys(tab, "11") }
  tab.set_storage_full(true)
  drag(tab, face)
  drag(tab, oasis)
  expect tab.texts(css(".hauls li")) == ["OASIS 150", "FACE 80"]
}

test "nothing breaks under random clicks and keys" {
  set_time_limit(3m)
  tab = open_game()
  tab.run_random_steps(60)
  expect tab.count(css(".piles li")) == 9
}
