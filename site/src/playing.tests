// Helpers for page tests. The test clock's date deals this neap tide, where a capital is golden.
// Each pile is spelled from its screen outward, and C, G and X are drifting, in that order.
//
//     lane  0      1     2     3      4     5    6    7     8
//           Ridrg  ooel  Wasn  lieem  rsdT  ina  Pus  hftp  eace
import json
import test_tabs { BrowserTab, TestColor, css, open_blank_tab, wait }
import ./picture/layout { Layout, Point, horizon_y, place_in }
import ./picture/town
import ./rules/shift { Shift }

const save_key = "shift"

pub const face: List<(Int, Int)> = [(7, 1), (8, 1), (8, 2), (8, 3)]
pub const oasis: List<(Int, Int)> = [(1, 1), (2, 1), (2, 2), (3, 1), (4, 1)]

// Frames are few, since each one is painted in software.
pub fn open_game() -> BrowserTab {
  tab = open_blank_tab()
  tab.set_frame_rate(2)
  tab.visit("/")
  wait(1s)
  tab
}

// The window is a phone's, which is quicker to paint.
pub fn open_at(shift: Shift) -> BrowserTab {
  tab = open_game()
  tab.resize(390, 600)
  save_night(tab, shift)
  tab
}

// The page takes these for another tab's saves. One that isn't heard is one that it slept through.
pub fn save_night(tab: BrowserTab, shift: Shift, is_heard: Bool = true) {
  save_text(tab, json.encode(shift), is_heard: is_heard)
}

pub fn save_text(tab: BrowserTab, text: Str, is_heard: Bool = true) {
  tab.store(:local, save_key, text, is_heard: is_heard)
}

// The page goes back to the start of the day's swarm.
pub fn clear_save(tab: BrowserTab) { tab.store(:local, save_key, none) }

// This lets any chain go, even if that night is the one that's already saved.
pub fn restart_at(tab: BrowserTab, shift: Shift) {
  clear_save(tab)
  save_night(tab, shift)
}

pub fn saved_night(tab: BrowserTab) -> Shift? {
  json.decode<Shift>(try tab.stored(:local, save_key))
}

pub fn canvas() -> Text { css("canvas") }

pub fn layout_of(tab: BrowserTab) -> Layout {
  box = tab.bounding_box(canvas())
  Layout { width: box.width, height: box.height }
}

pub fn pixel_of(tab: BrowserTab, place: (Int, Int)) -> Point {
  layout_of(tab).to_pixels(place_in(place.0, place.1))
}

pub fn point_to(tab: BrowserTab, place: (Int, Int)) {
  pixel = pixel_of(tab, place)
  tab.point_at(canvas(), pixel.x, pixel.y)
}

// Presses on the first place and drags through the rest, without letting go.
pub fn hold(tab: BrowserTab, places: [(Int, Int)]) {
  point_to(tab, places[0])
  tab.pointer_down()
  for place in places[1..] { point_to(tab, place) }
}

pub fn drag(tab: BrowserTab, places: [(Int, Int)]) {
  hold(tab, places)
  tab.pointer_up()
}

pub fn tap(tab: BrowserTab, places: [(Int, Int)]) {
  for place in places { drag(tab, [place]) }
}

pub fn readout(tab: BrowserTab) -> Text { tab.texts(css(".readout p:not(.tip)")).join("") }

pub fn waves_left(tab: BrowserTab) -> Text { tab.texts(css(".night span")).join("") }

// The gauge reads "8 of 12", or "8 → 2" if the next move will change it.
pub fn patience(tab: BrowserTab) -> Text { tab.texts(css(".patience p")).join("") }

pub fn score(tab: BrowserTab) -> Text { tab.texts(css(".score p")).join("") }

pub fn figures(tab: BrowserTab) -> List<Text> { [waves_left(tab), patience(tab), score(tab)] }

pub fn ledger(tab: BrowserTab) -> Text { tab.texts(css(".ledger li")).join(", ") }

// The word that's traced, and what it would do to the town's patience.
pub fn shown(tab: BrowserTab) -> Text { "{readout(tab)}, {patience(tab)}" }

pub fn call_board(tab: BrowserTab) -> List<Text> { tab.texts(css(".call-board [role=status] p")) }

pub fn color_at(tab: BrowserTab, point: Point) -> TestColor {
  pixel = layout_of(tab).to_pixels(point)
  tab.color_at(canvas(), pixel.x, pixel.y)
}

// What's painted at a place, judged by the color beside its letter, where no link of a chain covers
// it.
pub fn painted(tab: BrowserTab, place: (Int, Int)) -> Text {
  center = place_in(place.0, place.1)
  TestColor { r, g, b, a: _ } = color_at(tab, Point { x: center.x + 19.0, y: center.y })
  if max(r, max(g, b)) < 200 { return "water" }
  if min(r, min(g, b)) > 205 { return "traced" }
  if r > 220 {
    return if b > 150 { "vowel" } else { "golden" }
  }

  if b > g { "consonant" } else { "word" }
}

pub fn piles(tab: BrowserTab) -> List<Text> { tab.texts(css(".piles li")) }

pub fn landings(tab: BrowserTab) -> List<Text> { tab.texts(css(".landings li")) }

// Expects that any wave which `act` lets in does just what the outlines and the gauge showed.
pub fn expect_no_surprise(tab: BrowserTab, act: fn()) {
  (clock, outlined) = (tab.texts(css(".night p")), landings(tab))
  lamps = tab.count(css(".lamps .lit, .lamps .gaining"))
  act()
  if tab.texts(css(".night p")) == clock { return }

  expect tab.texts(css(".patience strong")) == ["{lamps}"]
  for screen, pile in piles(tab) {
    tops = outlined.filter_map(line => line.strip_suffix(" is heading for screen {screen + 1}"))
    expect pile.ends_with(tops.join(" "))
  }
}

// The districts whose waterfront lamps are out, numbered like their pumps.
pub fn dark_districts(tab: BrowserTab) -> List<Int> {
  [1, 2, 3, 4, 5, 6, 7, 8, 9].filter(pump => {
    color_at(tab, Point { x: town.district_x(layout_of(tab), pump - 1), y: horizon_y + 0.3 }).r
      < 130
  })
}

// Presses each character's key, or the key that's named in angle brackets, as in "face <enter> 12".
pub fn type_keys(tab: BrowserTab, keys: Str) {
  for run in keys.words() {
    if run.strip_prefix("<")?.strip_suffix(">") is some(name) {
      tab.press(name)
    } else {
      for key in run.chars { tab.press("{key}") }
    }
  }
}
