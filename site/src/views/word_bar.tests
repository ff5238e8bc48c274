import random
import test_tabs { BrowserTab, role, wait }
import ../playing {
  canvas, figures, open_at, readout, restart_at, saved_night, type_keys, waves_left,
}
import ../rules/sample_nights { after, without_calls }
import ../rules/shift { Shift }

with test_tabs

fn press_twice(tab: BrowserTab, is_touch: Bool) {
  if is_touch {
    for _ in 0..2 { tab.tap("Let it in") }
  } else {
    tab.double_click("Let it in")
  }
}

test "a double click or tap lets in one wave, and a click a second later lets in another" {
  tab = open_at(after(Shift(:neap, 105), ". . . . ."))
  expect figures(tab) == ["19 waves left", "8 → 2", "0"]
  press_twice(tab, is_touch: each(false, true))
  expect figures(tab) == ["18 waves left", "2 → 0", "0"]
  wait(1s)
  tab.click("Let it in")
  expect readout(tab) == "Blackout at 00:20."
}

test "a double click or tap only lets a hint go, and shows what waiting will cost" {
  tab = open_at(after(Shift(:neap, 105), ". . . . . ."))
  tab.press("?")
  expect readout(tab) == "TEENIER +350"
  press_twice(tab, is_touch: each(false, true))
  expect readout(tab) == "The outlines were for TEENIER. Press again to let the wave in."
  expect figures(tab) == ["18 waves left", "2 → 0", "0"]
}

// Everything that a press could change, down to where the next Enter would go.
data Outcome { saved: Shift?, shown: List<Text>, has_dialog: Bool, is_bay_focused: Bool }

fn outcome_of(tab: BrowserTab, shift: Shift, keys: Str, press: fn()) -> Outcome {
  restart_at(tab, shift)
  wait(1s)
  type_keys(tab, keys)
  press()
  Outcome {
    saved: saved_night(tab),
    shown: figures(tab) + [readout(tab)],
    has_dialog: tab.is_visible(role(:dialog)),
    is_bay_focused: tab.is_focused(canvas()),
  }
}

// The first press may change the button's size, as a storm begins, or put "Report" in its place.
test "whatever a single click does, a double click does just that" {
  set_time_limit(4m)
  (width, height) = each((320, 568), (1280, 800))
  start = Shift(:neap, 105)
  tab = open_at(start)
  tab.resize(width, height)
  situations = [
    (start, ""),
    (start, "du"),
    (start, "?"),
    (Shift(:storm, 5), ""),
    (after(start, ". . . . . ."), ""),
  ]

  for (shift, keys) in situations {
    single = outcome_of(tab, shift, keys, () => tab.click("Let it in"))
    double = outcome_of(tab, shift, keys, () => {
      tab.point_at("Let it in", 6.0, 20.0)
      tab.double_click("Let it in")
    })

    expect (keys, double) == (keys, single)
  }
}

type Press = click | tap | down_key | enter_on_button

// The runs are drawn here, so that they can share a tab. No sum of the gaps is near half a second.
// Their night has no calls, which would only add a search to each run.
test "a click counts just if none has for half a second, and a key always does" {
  set_time_limit(4m)
  gaps = [0ms, 200ms, 400ms, 600ms]
  tab = open_at(Shift(:neap, 105))
  var rng = random.new(1)
  for _ in 0..12 {
    restart_at(tab, without_calls(:neap, 105))
    var since_counted = 1s, waves = 24, run = List<(Duration, Press)>()
    wait(since_counted)
    for _ in 0..6 {
      (gap, press) = (gaps[rng.below(gaps.size)], Press.all[rng.below(Press.all.size)])
      run.push((gap, press))
      wait(gap)
      since_counted += gap
      match press {
        :click => tab.click("Let it in")
        :tap => tab.tap("Let it in")
        :down_key => tab.press("down")
        :enter_on_button => tab.press_in("Let it in", "enter")
      }

      if press is :down_key | :enter_on_button {
        waves -= 1
      } else if since_counted > 500ms {
        waves -= 1
        since_counted = 0ms
      }

      expect (run, waves_left(tab)) == (run, "{waves} waves left")
    }
  }
}
