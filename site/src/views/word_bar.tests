import test_tabs { BrowserTab, css, wait }
import ../playing { open_at, readout }
import ../rules/sample_nights { after }
import ../rules/shift { Shift }

with test_tabs

// The waves that are left, and the patience gauge.
fn gauges(tab: BrowserTab) -> List<Text> { tab.texts(css(".night span, .patience p")) }

fn press_twice(tab: BrowserTab, is_touch: Bool) {
  if is_touch {
    for _ in 0..2 { tab.tap("Let it in") }
  } else {
    tab.double_click("Let it in")
  }
}

test "a double click or tap lets in one wave, and a click a second later lets in another" {
  tab = open_at(after(Shift(:neap, 105), ". . . . ."))
  expect gauges(tab) == ["19 waves left", "8 → 2"]
  press_twice(tab, is_touch: each(false, true))
  expect gauges(tab) == ["18 waves left", "2 → 0"]
  wait(1s)
  tab.click("Let it in")
  expect readout(tab) == "Blackout at 00:20."
}

test "a double click or tap only lets a hint go, and shows what waiting will cost" {
  tab = open_at(after(Shift(:neap, 105), ". . . . . ."))
  tab.press("?")
  expect readout(tab) == "TEENIER +350"
  press_twice(tab, is_touch: each(false, true))
  expect readout(tab) == "The outlines were for TEENIER. Press again to let the wave in."
  expect gauges(tab) == ["18 waves left", "2 → 0"]
}
