import ./jelly { spelling }
import ./night { Move, Night }
import ./sample_bays { bay_with }
import ./swarm { Seed, Tide }

// Only the first two screens have room. The drifting letter is bound for the second, unless that's
// shut, and seven districts are dark already.
fn nearly_blocked(first: Str, second: Str, drifting: u8, last: Str = "zzzzzz") -> Bay {
  bay_with([first, second] + ["zzzzzz"].repeat(6) + [last], drifting: [(drifting, 999)])
}

test "a word that's one shut pump away is wished for" {
  expect best_wish(nearly_blocked("wav", "", 'e'), 12) == Wish { word: "wave", pump: 1 }
}

test "three letters aren't enough" { expect best_wish(nearly_blocked("se", "", 'a'), 12) is none }

test "a word that a plain wait brings isn't wished for, though it would be by another chain" {
  expect best_wish(nearly_blocked("wav", "wav", 'e'), 12) is none
}

test "nor is one that can already be lifted somewhere else" {
  expect best_wish(nearly_blocked("wav", "", 'e'), 12)?.word == "wave"
  expect best_wish(nearly_blocked("wav", "", 'e', last: "wavezz"), 12) is none
}

test "the night has to survive the wait, with the shut pump's district dark too" {
  bay = nearly_blocked("tid", "", 'e')
  expect best_wish(bay, 9) is not none and best_wish(bay, 8) is none
}

test "the longest word is chosen, and of equals the first in the alphabet" {
  // TIDE qualifies too, and so does RAIN.
  expect best_wish(nearly_blocked("tid", "", 'e'), 12)?.word == "edit"
  expect best_wish(nearly_blocked("trai", "", 'n'), 12)?.word == "train"
}

test "an empty bay, or one with nothing drifting, has nothing to wish for" {
  expect best_wish(each(bay_with([]), bay_with(["tid"])), 12) is none
}

fn words_after(night: Night, moves: [Move]) -> List<Text> {
  var later = copy night
  for move in moves { _ = later.play(move) }
  if later.ending() is not none { return [] }
  search.every_word(later.bay).map(chain => spelling(later.bay.jellies_at(chain)))
}

// A plain model of the rule in README.md. It makes each move, and searches the whole bay after it.
pub fn plain_wish(night: Night) -> Wish? {
  (now, unsteered) = (words_after(night, []), words_after(night, [:wait]))
  var best: Wish? = none
  for pump in 0..9 {
    for word in words_after(night, [:switch_pump(pump), :wait]) {
      if word.size < 4 or now.has(word) or unsteered.has(word) { continue }
      is_better = match best {
        some(it) => word.size > it.word.size or (word.size == it.word.size and word < it.word)
        none => true
      }

      if is_better { best = Wish { word, pump } }
    }
  }

  best
}

type Waits = Int where 0 <= it <= 6

test "the wish is the one that playing out every wait would find" (
  tide: Tide,
  seed: Seed,
  waits: Waits,
) {
  set_time_limit(2m)
  var night = Night(swarm.deal(tide, seed))
  for _ in 0..waits { _ = night.play(:wait) }
  expect best_wish(night.bay, night.patience) == plain_wish(night)
}
