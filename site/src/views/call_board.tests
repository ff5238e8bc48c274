import test_tabs { BrowserTab, css, wait }
import ../picture/layout { Point, horizon_y }
import ../playing {
  call_board, canvas, figures, landings, layout_of, ledger, open_at, open_game, patience, readout,
  save_night, type_keys, waves_left,
}
import ../rules/sample_nights { after, ground_called, sisals_called, without_calls }
import ../rules/shift { Shift }

with test_tabs

const tip = "Shutting a pump can steer the missing letters in."

test "a call comes with the fourth wave, and is the same after a reload and in another tab" {
  set_time_limit(2m)
  (tab, other) = (open_game(), open_game())
  type_keys(tab, "face <enter> insides <enter> leaned <enter>")
  expect call_board(tab).is_empty()
  type_keys(tab, "moths <enter>")
  called: List<Text> = ["The Fish Market calls for GROUND +500", "Lapses in 3 waves. {tip}"]
  expect call_board(tab) == called and call_board(other) == called
  tab.reload()
  expect call_board(tab) == called and figures(tab) == ["20 waves left", "12 of 12", "970"]
}

test "a night that's begun after one without calls has them" {
  set_time_limit(2m)
  tab = open_at(without_calls(:neap, 5))
  tab.click("New night")
  tab.click("Neap tide")
  type_keys(tab, "face <enter> insides <enter> leaned <enter> moths <enter>")
  expect call_board(tab)[0] == "The Fish Market calls for GROUND +500"
}

test "a hint finds the answer, which shows no outlines and lets no wave in" {
  set_time_limit(2m)
  tab = open_at(ground_called("2 ."))
  type_keys(tab, "indoor")
  expect readout(tab) == "INDOOR +480"
  tab.press("?")
  expect readout(tab) == "GROUND +740" and figures(tab) == ["19 waves left", "11 → 12", "970"]
  expect landings(tab).size == 3 and landings(tab).all(line => line.ends_with("stays adrift"))
  tab.press("enter")
  expect call_board(tab)
    == ["The Fish Market has its GROUND +500", "The call is answered, and no wave came in."]
  expect figures(tab) == ["19 waves left", "12 of 12", "1,710"]
  expect readout(tab) == "GROUND lifted for 740."
  expect ledger(tab) == "54 arrived, 3 drifting, 23 stuck, 28 rescued"
  tab.resize(1280, 800)
  expect tab.texts(css(".hauls li"))[0] == "GROUND 740"
  tab.press("down")
  expect call_board(tab).is_empty()
}

test "letting the wave in past a traced answer first shows what waiting will cost" {
  tab = open_at(ground_called("2 . ."))
  type_keys(tab, "ground")
  expect patience(tab) == "11 → 12"
  tab.press("down")
  expect readout(tab) == "The gauge was for GROUND. Press again to let the wave in."
  expect figures(tab) == ["18 waves left", "11 → 9", "970"]
}

test "the tip goes on a call's last wave, when no pump can save it" {
  tab = open_at(after(Shift(:neap, 14), ". . . ."))
  expect call_board(tab) == ["The Fish Market calls for PATCH +500", "Lapses in 3 waves. {tip}"]
  tab.press("down")
  expect call_board(tab)[1] == "Lapses in 2 waves. {tip}"
  tab.press("down")
  expect call_board(tab)[1] == "Lapses in 1 wave!"
}

test "the night's first call has the tip, even if an earlier district passed its turn" {
  set_time_limit(2m)
  tab = open_game()
  type_keys(tab, "undies <enter> anode <enter> hest <enter> haft <enter>")
  expect waves_left(tab) == "20 waves left" and call_board(tab).is_empty()
  type_keys(tab, "<down> <down> <down> <down>")
  expect call_board(tab) == ["The Lighthouse calls for TASSELS +500", "Lapses in 3 waves. {tip}"]
}

test "a call's last wave looks urgent, and only the first call has the tip, until its word comes" {
  set_time_limit(2m)
  tab = open_at(ground_called("2"))
  expect call_board(tab)[1] == "Lapses in 3 waves. {tip}"
  tab.press("down")
  expect call_board(tab)[1] == "Lapses in 2 waves." and tab.count(css(".urgent")) == 0
  tab.press("down")
  expect call_board(tab)[1] == "Lapses in 1 wave!" and tab.count(css(".urgent")) == 1
  tab.press("down")
  expect call_board(tab)
    == ["The Fish Market gave up on GROUND", "The call has lapsed, which cost 2 patience."]
  type_keys(tab, "ground")
  expect readout(tab) == "GROUND +240" and figures(tab) == ["17 waves left", "9 → 11", "970"]
  tab.press("enter")
  expect call_board(tab) == ["The Lighthouse calls for ABASES +500", "Lapses in 3 waves."]
  expect figures(tab) == ["16 waves left", "11 of 12", "1,210"]
}

test "an answer and a lapse are both told while districts are dark" {
  (script, news) = each(("2 . 9 ground", "is answered"), ("2 . . . 9", "has lapsed"))
  tab = open_at(ground_called(script))
  expect readout(tab).starts_with("The lights are out") and call_board(tab)[1].contains(news)
}

test "a call is taken down if the night ends first" {
  tab = open_at(sisals_called("1 2 3 4 5 6 7 8 9 ."))
  expect call_board(tab)[0] == "The Fish Market calls for SISALS +500"
  type_keys(tab, "123456789")
  tab.press("down")
  expect readout(tab) == "Blackout at 00:00." and call_board(tab).is_empty()
}

// Everything that's played with is below the town, and on a wide screen, between the quays.
test "a call fits any screen, covers neither the town nor the bay, and doesn't move the piles" {
  set_time_limit(4m)
  (width, height) = each((320, 568), (390, 844), (844, 390), (820, 1180), (860, 540), (1920, 1080))
  tab = open_at(Shift(:neap, 20270301))
  tab.resize(width, height)
  picture = tab.bounding_box(canvas())

  // The first has the tip, and the second is urgent.
  save_night(tab, ground_called(each("", "2 . .")))
  wait(1s)
  expect tab.bounding_box(canvas()) == picture and not tab.overflows_horizontally(css("html"))

  notice = tab.bounding_box(css(".notice"))
  expect notice.x >= 0.0 and notice.x + notice.width <= F64(width)
  expect notice.y + notice.height <= F64(height)
  for (half_width, top, bottom) in [(430.0, horizon_y - 76.0, -410.0), (246.0, -410.0, 98.0)] {
    from = layout_of(tab).to_pixels(Point { x: -half_width, y: top })
    to = layout_of(tab).to_pixels(Point { x: half_width, y: bottom })
    (left, right) = (max(from.x, 0.0), min(to.x, picture.width))
    expect not notice.overlaps(test_tabs.BoundingBox {
      x: picture.x + left,
      y: picture.y + from.y,
      width: right - left,
      height: to.y - from.y,
    })
  }
}
