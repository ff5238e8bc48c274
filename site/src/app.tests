import test_tabs { BoundingBox, BrowserTab, css, wait }
import ./picture/layout { Point, drift_y, jelly_width }
import ./playing {
  call_board, canvas, drag, face, figures, layout_of, open_at, open_game, painted, patience,
  readout, save_text, score, type_keys,
}
import ./rules/sample_nights { ground_called, without_calls }
import ./rules/shift { Shift }

with test_tabs

test "the piles are painted as they were dealt" {
  tab = open_game()
  wait(2s)
  expect [0, 1, 2, 3, 4, 5].map(row => painted(tab, (0, row)))
    == ["golden", "vowel", "consonant", "consonant", "consonant", "water"]
  expect [0, 1, 2, 3].map(row => painted(tab, (5, row))) == ["vowel", "consonant", "vowel", "water"]
}

test "the night goes on after a reload" {
  tab = open_game()
  drag(tab, face)
  tab.reload()
  expect readout(tab) == "FACE lifted for 80."
}

test "the example in README.md plays as it's written" {
  set_time_limit(2m)
  tab = open_at(Shift(:spring, 1))
  save_text(tab, `{"tide":"neap","seed":20270301,"has_calls":true}`, is_heard: false)
  tab.reload()
  type_keys(tab, "face")
  expect readout(tab) == "FACE +80"
  type_keys(tab, "<enter> insides <enter> leaned <enter> moths <enter>")
  expect score(tab) == "970" and call_board(tab)[0] == "The Fish Market calls for GROUND +500"
  type_keys(tab, "2")
  expect patience(tab) == "12 → 11"
  tab.click("Let it in")
  type_keys(tab, "ground")
  expect readout(tab) == "GROUND +740"
  tab.press("enter")
  expect figures(tab) == ["19 waves left", "12 of 12", "1,710"]
}

const warning = "Your changes couldn't be saved on this device."

// Whether it can be read is for test/contrast.mjs.
test "a hint can be seen and lifted while the warning about saving is up" {
  set_time_limit(2m)
  (width, height) = each((390, 664), (320, 568), (1280, 800))
  tab = open_game()
  tab.resize(width, height)
  tab.set_storage_full(true)
  tab.click("Let it in")
  expect tab.is_visible(warning)
  tab.click("Hint, 3 left")
  expect not tab.bounding_box(css("#notices")).overlaps(tab.bounding_box(css(".word")))
  tab.click("Lift")
  expect readout(tab).contains("lifted for") and tab.is_visible(warning)
  tab.click("Dismiss")
  expect not tab.is_visible(warning)
}

// The drifting jellyfish, and everything below them.
fn water(tab: BrowserTab) -> BoundingBox {
  picture = tab.bounding_box(canvas())
  top = layout_of(tab).to_pixels(Point { x: 0.0, y: drift_y - jelly_width }).y
  BoundingBox { ..picture, y: picture.y + top, height: picture.height - top }
}

const screens: List<(Int, Int)> = [
  (320, 568), (360, 640), (390, 664), (390, 844), (568, 320), (844, 390), (560, 568), (600, 960),
  (820, 1180), (860, 540), (1280, 568), (1280, 800), (1920, 1080),
]

// Both the night and the sound's setting fail to be saved. The first night has no room for a call,
// and the second has the longest.
test "on any screen, the warning is in sight, and covers nothing that's played with or read" {
  set_time_limit(4m)
  tab = open_at(each(without_calls(:neap, 5), ground_called()))
  tab.set_storage_full(true)
  tab.click("Mute")
  tab.press("1")
  for (width, height) in screens {
    tab.resize(width, height)
    wait(1s)
    box = tab.bounding_box(css("#notices"))
    expect tab.is_visible(warning) and not tab.overflows_horizontally(css("#notices"))
    expect box.x >= 0.0 and box.y >= 0.0 and box.x + box.width <= F64(width)
    expect tab.bounding_box(css("body")).height == F64(height)
    needed = [water(tab)] + tab.bounding_boxes(css("main :is(button, .word-bar, .gauge, .notice)"))
    expect (width, height, needed.filter(other => other.overlaps(box))) == (width, height, [])
  }
}
