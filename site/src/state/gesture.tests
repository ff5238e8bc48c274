import random
import test_tabs { BrowserTab, css, wait }
import ../playing {
  canvas, drag, face, hold, open_at, open_game, painted, pixel_of, point_to, readout, restart_at,
  saved_night, tap, type_keys, waves_left,
}
import ../rules/search
import ../rules/shift { Shift }

with test_tabs

const invitation = "Drag through touching jellyfish to spell a word."

test "a dragged word lights up, and is lifted when it's let go" {
  tab = open_game()
  hold(tab, face[..3])
  wait(2s)
  expect readout(tab) == "FAC" and painted(tab, (7, 1)) == "traced"
  point_to(tab, face[3])
  wait(1s)
  expect readout(tab) == "FACE +80" and painted(tab, (7, 1)) == "word"
  tab.pointer_up()
  expect readout(tab) == "FACE lifted for 80."
}

test "a quick drag picks up the jellyfish that it passes over" {
  tab = open_game()
  hold(tab, [(0, 0), (0, 2)])
  expect readout(tab) == "RID +60"
}

test "a drag can't jump a gap, or use a jellyfish twice" {
  tab = open_game()
  hold(tab, [(4, 3), (7, 3)])
  expect readout(tab) == "T"
  tab.pointer_up()
  hold(tab, [(0, 0), (0, 1), (1, 0), (0, 0)])
  expect readout(tab) == "RIO"
}

test "dragging back to the start gives the word up" {
  tab = open_game()
  drag(tab, face + face[..3].reversed())
  expect readout(tab) == invitation
}

test "a chain that isn't a word is explained, and nothing is lifted" {
  tab = open_game()
  drag(tab, face[..3])
  expect readout(tab) == "FAC isn't in the word list."
  drag(tab, face[..2])
  expect readout(tab) == "A word needs at least three letters."
  drag(tab, face)
  expect readout(tab) == "FACE lifted for 80."
}

test "taps build a word, which the button or a second tap lifts" {
  tab = open_game()
  tap(tab, face[..3])
  expect tab.is_disabled("Lift")
  tap(tab, face[3..])
  expect readout(tab) == "FACE +80"
  if each(true, false) { tab.click("Lift") } else { tap(tab, face[3..]) }
  expect readout(tab) == "FACE lifted for 80." and tab.is_disabled("Lift")
}

test "tapping the last letter of a chain that's too short for a word takes it back" {
  tab = open_game()
  tap(tab, face[..2])
  expect readout(tab) == "FA"
  tap(tab, [face[1]])
  expect readout(tab) == "F"
  tap(tab, [face[0]])
  expect readout(tab) == invitation and tab.count(css(".complaint")) == 0
  expect waves_left(tab) == "24 waves left"
}

test "a tap on open water lets the chain go, and one on an outline is explained" {
  tab = open_game()
  tap(tab, face + [(5, 5)])
  expect readout(tab) == invitation
  tap(tab, [(5, 3)])
  expect readout(tab) == "Only jellyfish that are stuck in the piles can be traced."
}

test "Escape in the middle of a drag gives the word up" {
  tab = open_game()
  hold(tab, face)
  tab.press("escape")
  tab.pointer_up()
  expect readout(tab) == invitation
}

test "a second finger is ignored, and an interrupted touch lifts nothing" {
  tab = open_game()
  (f, a, e, other) =
    (pixel_of(tab, face[0]), pixel_of(tab, face[1]), pixel_of(tab, face[3]), pixel_of(tab, (0, 0)))
  tab.finger_down(canvas(), f.x, f.y)
  tab.finger_move(canvas(), a.x, a.y)
  tab.finger_down(canvas(), other.x, other.y, finger: 2)
  tab.finger_up(finger: 2)
  tab.finger_move(canvas(), e.x, e.y)
  expect readout(tab) == "FACE +80"
  tab.cancel_touch()
  expect readout(tab) == invitation
}

const stealer: List<(Int, Int)> = [(7, 3), (6, 3), (7, 2), (8, 2), (7, 1), (6, 1), (5, 0)]
const tile: List<(Int, Int)> = [(6, 3), (6, 2), (7, 1), (7, 2)]
const roiled: List<(Int, Int)> = [(5, 0), (5, 1), (6, 2), (7, 1), (6, 1), (7, 0)]

const stealer_night = Shift(:neap, 20270109)

fn open_with_hint() -> BrowserTab {
  tab = open_at(stealer_night)
  tab.press("?")
  expect readout(tab) == "STEALER +700"
  tab
}

test "a drag that begins on a hint lifts just what was dragged" {
  set_time_limit(2m)
  tab = open_with_hint()
  (places, news) = each((tile, "TILE lifted for 160."), (roiled, "ROILED lifted for 240."))
  drag(tab, places)
  expect readout(tab) == news
}

test "a tap on a hint begins a new chain, unless it's on the last jellyfish, which lifts it" {
  set_time_limit(2m)
  tab = open_with_hint()
  (place, shown) = each((stealer[1], "T"), (stealer[6], "STEALER lifted for 700."))
  tap(tab, [place])
  expect readout(tab) == shown
}

// Every jellyfish that has been lifted.
fn lifted(tab: BrowserTab) -> List<(Int, Int)> {
  saved = saved_night(tab) else panic("the night wasn't saved")
  saved.moves.flat_map(move => match move {
    :lift(cells) => cells.map(cell => (Int(cell.lane), Int(cell.row)))
    else => []
  })
}

// A word from each jellyfish that begins one, and some drags that spell none.
fn drags_to_try() -> List<List<(Int, Int)>> {
  bay = stealer_night.replay().bay
  words = search.every_word(bay)
  var rng = random.new(1)
  spelled = search.stuck_cells(bay)
    .filter(cell => cell.lane >= 4)
    .flat_map(cell => rng.sample(words.filter(word => word[0] == cell), 1))
    .map(word => word.map(cell => (Int(cell.lane), Int(cell.row))))

  last = stealer[6]
  screen = (5, -1)
  open_water = (5, 5)
  unspelled: List<List<(Int, Int)>> = [
    stealer.reversed(),
    [last, screen],
    [last, screen, last],
    [last, (4, 0), last],
    [stealer[1], open_water],
    [(6, 0)],
  ]

  spelled + [stealer] + unspelled
}

// None of these keys changes the hint's chain.
test "a drag does just the same with a hint traced as with nothing" {
  set_time_limit(8m)
  afterward = ["", "z", "z <backspace>", "11"]
  tab = open_with_hint()
  for i, places in drags_to_try() {
    outcomes = ["", "? {afterward[i % afterward.size]}"].map(keys => {
      restart_at(tab, stealer_night)
      type_keys(tab, keys)
      drag(tab, places)
      (readout(tab), lifted(tab))
    })

    expect (places, outcomes[1]) == (places, outcomes[0])
  }
}

test "whatever key is pressed during a drag, a hint gets no other jellyfish lifted" {
  set_time_limit(4m)
  tab = open_with_hint()
  for (before, key) in [("?", "?"), ("?", "s"), ("?", "<right>"), ("?", "<backspace>"), ("", "?")] {
    for places in [tile, roiled] {
      for pause in [1, places.size] {
        restart_at(tab, stealer_night)
        type_keys(tab, before)
        hold(tab, places[..pause])
        type_keys(tab, key)
        for place in places[pause..] { point_to(tab, place) }
        tab.pointer_up()
        strays = lifted(tab).filter(place => not places.has(place))
        expect (key, places, pause, strays) == (key, places, pause, [])
      }
    }
  }
}

test "a pump can be switched in the middle of a drag that began on a hint" {
  set_time_limit(2m)
  tab = open_with_hint()
  pause = each(1, 3)
  hold(tab, roiled[..pause])
  tab.press("1")
  for place in roiled[pause..] { point_to(tab, place) }
  tab.pointer_up()
  expect lifted(tab) == roiled
}

test "a hint that the player has changed, or traced for themselves, is cut back or continued" {
  set_time_limit(2m)
  tab = open_with_hint()
  for keys in ["? <backspace>", "? <backspace> r", "? <escape> stealer"] {
    restart_at(tab, stealer_night)
    type_keys(tab, keys)
    drag(tab, tile)
    expect (keys, readout(tab)) == (keys, "STILE lifted for 300.")
  }
}

test "an unsteady tap on a hint's last jellyfish still lifts it" {
  tab = open_with_hint()
  pixel = pixel_of(tab, stealer[6])
  tab.finger_down(canvas(), pixel.x, pixel.y)
  tab.finger_move(canvas(), pixel.x + 5.0, pixel.y - 5.0)
  expect readout(tab) == "STEALER +700"
  tab.finger_up()
  expect readout(tab) == "STEALER lifted for 700."
}
