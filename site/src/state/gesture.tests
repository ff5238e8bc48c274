import test_tabs { wait }
import ../playing { canvas, drag, face, hold, open_game, painted, pixel_of, point_to, readout, tap }

with test_tabs

const invitation = "Drag through touching jellyfish to spell a word."

test "a dragged word lights up, and is lifted when it's let go" {
  tab = open_game()
  hold(tab, face[..3])
  wait(2s)
  expect readout(tab) == "FAC" and painted(tab, (7, 1)) == "traced"
  point_to(tab, face[3])
  wait(1s)
  expect readout(tab) == "FACE +80" and painted(tab, (7, 1)) == "word"
  tab.pointer_up()
  expect readout(tab) == "FACE lifted for 80."
}

test "a quick drag picks up the jellyfish that it passes over" {
  tab = open_game()
  hold(tab, [(0, 0), (0, 2)])
  expect readout(tab) == "RID +60"
}

test "a drag can't jump a gap, or use a jellyfish twice" {
  tab = open_game()
  hold(tab, [(4, 3), (7, 3)])
  expect readout(tab) == "T"
  tab.pointer_up()
  hold(tab, [(0, 0), (0, 1), (1, 0), (0, 0)])
  expect readout(tab) == "RIO"
}

test "dragging back to the start gives the word up" {
  tab = open_game()
  drag(tab, face + face[..3].reversed())
  expect readout(tab) == invitation
}

test "a chain that isn't a word is explained, and nothing is lifted" {
  tab = open_game()
  drag(tab, face[..3])
  expect readout(tab) == "FAC isn't in the word list."
  drag(tab, face[..2])
  expect readout(tab) == "A word needs at least three letters."
  drag(tab, face)
  expect readout(tab) == "FACE lifted for 80."
}

test "taps build a word, which the button or a second tap lifts" {
  tab = open_game()
  tap(tab, face[..3])
  expect tab.is_disabled("Lift")
  tap(tab, face[3..])
  expect readout(tab) == "FACE +80"
  if each(true, false) { tab.click("Lift") } else { tap(tab, face[3..]) }
  expect readout(tab) == "FACE lifted for 80." and tab.is_disabled("Lift")
}

test "a tap on open water lets the chain go, and one on an outline is explained" {
  tab = open_game()
  tap(tab, face + [(5, 5)])
  expect readout(tab) == invitation
  tap(tab, [(5, 3)])
  expect readout(tab) == "Only jellyfish that are stuck in the piles can be traced."
}

test "Escape in the middle of a drag gives the word up" {
  tab = open_game()
  hold(tab, face)
  tab.press("escape")
  tab.pointer_up()
  expect readout(tab) == invitation
}

test "a second finger is ignored, and an interrupted touch lifts nothing" {
  tab = open_game()
  (f, a, e, other) =
    (pixel_of(tab, face[0]), pixel_of(tab, face[1]), pixel_of(tab, face[3]), pixel_of(tab, (0, 0)))
  tab.finger_down(canvas(), f.x, f.y)
  tab.finger_move(canvas(), a.x, a.y)
  tab.finger_down(canvas(), other.x, other.y, finger: 2)
  tab.finger_up(finger: 2)
  tab.finger_move(canvas(), e.x, e.y)
  expect readout(tab) == "FACE +80"
  tab.cancel_touch()
  expect readout(tab) == invitation
}
