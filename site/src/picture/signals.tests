import test_tabs { BrowserTab, TestColor, wait }
import ./layout { horizon_y }
import ./town
import ../playing { color_at, layout_of, open_at }
import ../rules/grid { Lane }
import ../rules/sample_nights { ground_called }

with test_tabs

// What's showing just beside a landmark's lamp.
fn signal_at(tab: BrowserTab, lane: Lane) -> Text {
  beside = Point { x: town.district_x(layout_of(tab), lane) + 12.0, y: horizon_y + lamp.y - 2.0 }
  TestColor { r, g, b, a: _ } = color_at(tab, beside)
  if g > 110 and g > r { return "celebrating" }
  if r < 130 { return "nothing" }
  if r > b + 30 { "urgent" } else { "calling" }
}

// Shutting a caller's own pump darkens its district.
test "the caller's landmark signals and celebrates, even in the dark and with reduced motion" {
  set_time_limit(2m)
  (script, lane, expected) = each(
    ("", 1, "calling"),
    ("2", 1, "calling"),
    ("2 . .", 1, "urgent"),
    ("2 . 2 ground", 1, "celebrating"),
    ("2 . ground .", 1, "nothing"),
    ("2 . . .", 1, "nothing"),
    ("2 . . . ground 1", 0, "calling"),
    ("2 . . . ground 1", 1, "nothing"),
  )

  tab = open_at(ground_called(script))
  tab.set_reduced_motion(true)
  wait(1s)
  expect signal_at(tab, lane) == expected
}
