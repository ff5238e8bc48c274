// Plays nights badly, and checks each hint against a plain model of the rule in README.md.
import ./bad_player { play_badly }
import ./jelly { spelling }
import ./judging
import ./night { Night }
import ./search { Chain }
import ./swarm { Tide }

fn is_called(night: Night, chain: Chain) -> Bool {
  night.open_call()?.word == spelling(night.bay.jellies_at(chain))
}

pub fn points(night: Night, chain: Chain) -> Int {
  is_golden = night.bay.jellies_at(chain).any(jelly => jelly.is_golden)
  bonus = if is_called(night, chain) { 500 } else { 0 }
  bonus + chain.size * (chain.size - 2) * if is_golden { 20 } else { 10 }
}

// This adds up the patience for itself, and makes no forecast.
pub fn keeps_lights_on(night: Night, chain: Chain) -> Bool {
  if is_called(night, chain) { return true }
  var patience = night.patience + max(chain.size - 4, 0)
  for lane, pile in night.bay.piles {
    is_blocked = pile.size == 6 and not chain.any(cell => cell.lane == lane)
    if is_blocked or night.bay.is_shut[lane] { patience -= 1 }
  }

  if night.open_call()?.after_wave == night.waves_landed - 2 { patience -= 2 }
  patience > 0
}

// Of equals, a hint has always been the first that the search finds.
fn best_of(night: Night, chains: [Chain]) -> Chain? { chains.max_by(chain => points(night, chain)) }

data Tally { passed_over: Int = 0, tied: Int = 0, hopeless: Int = 0 }

fn check_hint(night: Night, edit tally: Tally) {
  words = search.every_word(night.bay)
  safe = words.filter(chain => keeps_lights_on(night, chain))
  expect judging.best_word(night) == best_of(night, if safe.is_empty() { words } else { safe })

  if best_of(night, safe) is some(hint) {
    if best_of(night, words) == hint { return }
    tally.passed_over += 1
    if safe.count(chain => points(night, chain) == points(night, hint)) > 1 { tally.tied += 1 }
  } else if not words.is_empty() {
    tally.hopeless += 1
  }
}

test "a hint is the best word that keeps the lights on, or else the best of all" {
  set_time_limit(2m)
  var tally = Tally {}
  for tide in Tide.all {
    for seed in 0..40 {
      play_badly(tide, seed, words_seen: 1, (night, _) => check_hint(night, edit tally))
    }
  }

  // The nights have to reach what they're meant to check.
  expect tally.passed_over > 10 and tally.tied > 2 and tally.hopeless > 10
}
