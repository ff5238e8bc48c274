import random
import test_tabs { BrowserTab, becomes_true, css, wait }
import ../playing {
  clear_save, face, open_at, open_game, painted, piles, readout, save_night, saved_night, shown,
  tap, type_keys,
}
import ../rules/judging
import ../rules/sample_nights { after, without_calls }
import ../rules/shift { Shift }

with test_tabs

test "a typed word is traced and lifted" {
  tab = open_game()
  type_keys(tab, "fact")
  expect readout(tab) == "FACT +80"
  tab.press("backspace")
  tab.press("shift+e")
  tab.press("enter")
  expect readout(tab) == "FACE lifted for 80."
}

test "a letter that's out of reach is refused, and the word so far is kept" {
  tab = open_game()
  type_keys(tab, "z")
  expect readout(tab) == "There's no Z on the screens."
  type_keys(tab, "faz")
  expect readout(tab) == "FA" and tab.is_visible("No chain spells FAZ.")
  type_keys(tab, "ce")
  expect readout(tab) == "FACE +80"
  tab.press("escape")
  expect tab.is_disabled("Lift")
}

test "Enter straight after a refused letter doesn't lift the shorter word" {
  tab = open_game()
  type_keys(tab, "faces")
  tab.press("enter")
  expect readout(tab) == "FACE +80"
  tab.press("enter")
  expect readout(tab) == "FACE lifted for 80."
}

test "typing FARCE doesn't lift FACE" {
  tab = open_game()
  type_keys(tab, "farce")
  tab.press("enter")
  expect readout(tab) == "FACE +80"
  expect tab.is_visible("A letter was left out. Enter again lifts this.")
}

// There's no Z on the screens, and each run of keys that follows the word leaves it as it was.
test "the first Enter lifts no word from which a letter was left out" {
  set_time_limit(4m)
  afterward = ["", "11", "<right>", "<backspace> e"]
  tab = open_game()
  tab.resize(390, 600)
  for typed in ["facez", "faczez", "facze", "fzace", "zface"] {
    for keys in afterward {
      type_keys(tab, "{typed} {keys} <enter>")
      expect (typed, keys, readout(tab)) == (typed, keys, "FACE +80")
      tab.press("escape")
    }
  }
}

test "a refused letter is forgotten once the word is begun again" {
  set_time_limit(2m)
  tab = open_game()
  type_keys(tab, "fz")
  match each("<escape> face", "<backspace> <backspace> face", "?", "tap") {
    "tap" => tap(tab, face)
    keys => type_keys(tab, keys)
  }

  tab.press("enter")
  expect tab.count(css(".hauls li")) == 1
}

// Presses Enter until FACE is lifted, and returns how often that was.
fn enters_to_lift_face(tab: BrowserTab) -> Int {
  var enters = 0
  while readout(tab) == "FACE +80" and enters < 3 {
    tab.press("enter")
    enters += 1
  }

  expect readout(tab) == "FACE lifted for 80."
  enters
}

test "Backspace after FACED takes back the refused D, and leaves FACE" {
  tab = open_game()
  type_keys(tab, "faced")
  expect tab.count(css(".complaint")) == 1
  tab.press("backspace")
  expect readout(tab) == "FACE +80" and tab.count(css(".complaint")) == 0
  expect enters_to_lift_face(tab) == 1
}

test "Backspace goes back through the letters in the order they were typed" {
  tab = open_game()
  type_keys(tab, "fazce")
  for left in ["FAC", "FA", "FA"] {
    tab.press("backspace")
    expect readout(tab) == left
  }

  type_keys(tab, "ce")
  expect enters_to_lift_face(tab) == 1
}

test "it takes a second Enter just while a refused letter remains" {
  set_time_limit(2m)
  (keys, enters) = each(
    ("fazz <backspace> <backspace> ce", 1),
    ("fazz <backspace> ce", 2),
    ("fazce <backspace> e", 2),
    ("z <backspace> face", 1),
    ("zf <backspace> face", 2),
    ("faced <enter> <backspace>", 1),
    ("faced <enter> z", 2),
    ("faced <enter> z <backspace>", 1),
  )

  tab = open_game()
  tab.resize(390, 600)
  type_keys(tab, keys)
  expect enters_to_lift_face(tab) == enters
}

type Stroke = next_letter | slip | backspace | enter | other_chain | pump

// The model is a line of text, as in any editor. A slip is a "z" in it, which turns to a "!" once
// Enter has pointed it out.
fn good_letters(line: Str) -> Text { line.replace("z", "").replace("!", "") }

fn expect_to_edit_like_text(tab: BrowserTab, begun: Str, strokes: [Stroke]) {
  var line: Text = begun
  type_keys(tab, line)
  for stroke in strokes {
    rest = "face"[good_letters(line).size..]
    match stroke {
      :next_letter if not rest.is_empty() => {
        tab.press(rest[..1])
        line.add(rest[..1])
      }
      :next_letter | :slip => {
        tab.press("z")
        line.add("z")
      }
      :backspace => {
        tab.press("backspace")
        line.truncate(max(line.size - 1, 0))
        expect tab.count(css(".complaint")) == 0
      }
      // Any other Enter would end the word.
      :enter => if rest.is_empty() and line.has('z') {
        tab.press("enter")
        line = line.replace("z", "!")
      }
      :other_chain => tab.press("right")
      :pump => type_keys(tab, "11")
    }

    traced = tab.texts(css(".word strong")).join("").lower_ascii()
    expect (begun, strokes, traced) == (begun, strokes, good_letters(line))
  }

  type_keys(tab, "face"[good_letters(line).size..])
  enters = if line.has('z') { 2 } else { 1 }
  expect (begun, strokes, enters_to_lift_face(tab)) == (begun, strokes, enters)
}

// The runs are drawn here, so that they can share a tab.
test "typing FACE with any slips and corrections is like editing a line of text" {
  set_time_limit(6m)
  tab = open_game()
  tab.resize(390, 600)
  var rng = random.new(1)
  for _ in 0..30 {
    var strokes = List<Stroke>()
    for _ in 0..rng.below(13) { strokes.push(Stroke.all[rng.below(Stroke.all.size)]) }
    expect_to_edit_like_text(tab, "face"[..rng.below(5)], strokes)
    clear_save(tab)
  }
}

// OASIS can begin at either O of the second pile.
test "the right arrow moves a word to its other chain" {
  tab = open_game()
  type_keys(tab, "oasis")
  wait(1s)
  expect [painted(tab, (1, 0)), painted(tab, (1, 1))] == ["word", "vowel"]
  tab.press("right")
  wait(1s)
  expect [painted(tab, (1, 0)), painted(tab, (1, 1))] == ["vowel", "word"]
}

test "the right arrow goes through a word's golden chains, and then its plain ones" {
  tab = open_at(Shift(:neap, 1))
  type_keys(tab, "cause")
  expect readout(tab) == "CAUSE +300"
  for points in [300, 150, 150, 300] {
    tab.press("right")
    expect readout(tab) == "CAUSE +{points}"
  }

  tab.press("enter")
  expect readout(tab) == "CAUSE lifted for 300."
  expect piles(tab)[3..6].map(pile => pile.replace("golden ", ""))
    == ["Screen 4: S C E", "Screen 5: M R", "Screen 6: L S E L I"]
}

test "a typed word is on its golden chain, and a refused letter or a pump doesn't move it" {
  tab = open_at(Shift(:storm, 20270111))
  type_keys(tab, "sneer")
  expect readout(tab) == "SNEER +300"
  for key in ["right", "z", "backspace", "1"] {
    tab.press(key)
    expect (key, readout(tab)) == (key, "SNEER +150")
  }
}

test "Backspace puts the word that's left on its golden chain" {
  tab = open_at(Shift(:storm, 12))
  type_keys(tab, "tile")
  expect readout(tab) == "TILE +160"
  tab.press("s")
  expect readout(tab) == "TILES +150"
  tab.press("backspace")
  expect readout(tab) == "TILE +160"
  tab.press("enter")
  expect readout(tab) == "TILE lifted for 160."
}

test "typing passes over a golden chain that ends in a blackout, but the right arrow reaches it" {
  tab = open_at(after(Shift(:neap, 38), ". . . . . ."))
  type_keys(tab, "deduces")
  expect shown(tab) == "DEDUCES +350, 3 → 1"
  tab.press("right")
  expect shown(tab) == "DEDUCES +700, 3 → 0"
}

test "digits switch the pumps, and a held arrow lets in only one wave" {
  tab = open_game()
  type_keys(tab, "30")
  expect tab.count(css("[aria-pressed=true].pump")) == 1
  expect tab.attribute("Shut pump 3", "aria-pressed") == "true"
  tab.key_down("down")
  tab.key_repeat("down")
  tab.key_up("down")
  expect tab.is_visible("23 waves left")
}

test "Enter lifts the word after a pump has been clicked, but presses a pump that's tabbed to" {
  tab = open_game()
  tap(tab, face)
  tab.press_in("Shut pump 2", "enter")
  expect tab.attribute("Shut pump 2", "aria-pressed") == "true" and readout(tab) == "FACE +80"
  tab.click("Shut pump 2")
  tab.press("enter")
  expect readout(tab) == "FACE lifted for 80."
}

// So many words have been lifted that their list has to be scrolled. With no calls, each of them
// has let a wave in.
fn open_late_night() -> BrowserTab {
  var shift = without_calls(:neap, 20270301)
  for _ in 0..22 {
    shift.moves.push(:lift(judging.best_word(shift.replay()) else panic("it has words")))
  }

  tab = open_game()
  save_night(tab, shift)
  tab
}

test "the down arrow scrolls the words lifted, and lets no wave in" {
  set_time_limit(2m)
  tab = open_late_night()
  tab.press_in("Mute", "tab")
  expect tab.is_focused(css(".hauls"))
  top = tab.bounding_box(css(".hauls li:first-child")).y
  tab.press("down")
  expect tab.is_visible("2 waves left")
  expect becomes_true(5s, () => tab.bounding_box(css(".hauls li:first-child")).y < top)
}

// Tab stops at a control, or else at something that scrolls.
test "wherever Tab stops to scroll, the keys that scroll make no move" {
  set_time_limit(2m)
  tab = open_late_night()
  saved = saved_night(tab)
  var scrollers = 0
  tab.focus("How to play")
  while not tab.is_focused("Let it in") {
    tab.press("tab")
    if tab.count(css("button:focus")) > 0 { continue }
    scrollers += 1
    for key in ["down", "up", "space", "pagedown", "pageup", "end", "home"] {
      tab.press(key)
      expect (key, saved_night(tab) == saved) == (key, true)
    }
  }

  expect scrollers > 0
}

test "the browser's own shortcuts spell nothing" {
  tab = open_game()
  tab.press("ctrl+c")
  expect tab.count(css(".word")) == 0
  tab.press("c")
  expect tab.count(css(".word")) == 1
}
