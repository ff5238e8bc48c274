import test_tabs { BrowserTab, wait }
import ../picture/layout { Point, lane_x, place_in, pump_y }
import ../playing {
  color_at, dark_districts, face, hold, landings, open_at, open_game, painted, piles, readout,
  type_keys,
}
import ../rules/sample_nights { ground_called }

with test_tabs

// Whether a letter's outline is drawn in an empty place: its ink is far brighter than any water.
fn has_outline(tab: BrowserTab, place: (Int, Int)) -> Bool {
  center = place_in(place.0, place.1)
  inked = List.filled_by(9, i => color_at(tab, Point {
    x: center.x + 2.0 * F64(i - 4),
    y: center.y + 3.0,
  }))

  inked.count(ink => ink.g > 170) >= 2
}

// The screens draw 1, 8, 8, 1, 8, 27, 27, 8 and 8 parts of 96. C drifts at 0.233 of the way across,
// in the fifth's share. That leaves 89 parts, of which G at 0.835 is in the eighth's, and so on.
test "the wave lands where its outlines were" {
  tab = open_game()
  wait(2s)
  expect landings(tab) == [
    "C is heading for screen 5",
    "G is heading for screen 8",
    "golden X is heading for screen 6",
  ]
  expect has_outline(tab, (5, 3)) and not has_outline(tab, (6, 3))

  tab.click("Let it in")
  wait(2s)
  expect [(4, 4), (7, 4), (5, 3)].map(place => painted(tab, place))
    == ["consonant", "consonant", "golden"]
  expect piles(tab)[4..8] == [
    "Screen 5: R S D golden T C",
    "Screen 6: I N A golden X",
    "Screen 7: golden P U S",
    "Screen 8: H F T P G",
  ]
}

// FACE leaves the last two screens drawing 27 and 125 parts of 232.
test "tracing a word draws the wave toward its gap, and lifting it keeps that promise" {
  tab = open_game()
  hold(tab, face)
  expect landings(tab) == [
    "C is heading for screen 7",
    "G is heading for screen 9",
    "golden X is heading for screen 8",
  ]
  tab.pointer_up()
  expect piles(tab)[6..]
    == ["Screen 7: golden P U S C", "Screen 8: H T P golden X", "Screen 9: E G"]
}

test "with reduced motion, a wave is in its place at the next frame" {
  tab = open_game()
  tab.set_reduced_motion(true)
  tab.set_frame_rate(20)
  wait(500ms)
  tab.click("Let it in")
  wait(100ms)
  expect painted(tab, (5, 3)) == "golden"
}

test "outlines stack up in one lane, and the screen that they fill is blocked" {
  tab = open_game()
  type_keys(tab, "12345689")
  wait(2s)
  expect [3, 4, 5].all(row => has_outline(tab, (6, row)))
  tab.click("Let it in")
  wait(2s)
  ring = color_at(tab, Point { x: lane_x(6), y: pump_y + 21.0 })
  expect ring.r > 200 and ring.g < 130
  expect dark_districts(tab) == [7]
  expect readout(tab) == "The lights are out in Mill Lane, which costs 1 patience a wave."
}

// The darkest of three points, in case a streak or a dot is passing one.
fn water_brightness(tab: BrowserTab, lane: Int) -> Int {
  [-12.0, 6.0, 12.0]
      .map(aside => color_at(tab, Point { x: lane_x(lane) + aside, y: -270.0 }).g)
      .min()
    else 0
}

test "the water is brightest where the draw is strongest, and dark at a shut screen" {
  tab = open_game()
  wait(2s)
  (strong, weak) = (water_brightness(tab, 6), water_brightness(tab, 2))
  expect strong > weak + 10
  tab.click("Shut pump 7")
  wait(2s)
  expect water_brightness(tab, 6) < weak - 5
}

test "a jellyfish that has nowhere to go has no outline" {
  tab = open_game()
  type_keys(tab, "123456789")
  wait(2s)
  for lane, height in [5, 4, 4, 5, 4, 3, 3, 4, 4] { expect not has_outline(tab, (lane, height)) }
}

test "no outlines are drawn while an answer is traced" {
  steered = ground_called("2 .")
  tab = open_at(steered)
  tab.resize(1280, 800)
  wait(2s)
  tops = List.filled_by(9, lane => (lane, Int(steered.replay().bay.piles[lane].size)))
  expect tops.any(top => has_outline(tab, top))
  type_keys(tab, "ground")
  wait(1s)
  expect not tops.any(top => has_outline(tab, top))
}
