// Plays nights badly, and checks where each typed letter and Backspace leaves the chain against a
// plain model of the rule in README.md.
import ./bad_player { play_badly }
import ./jelly { spelling }
import ./night { Night }
import ./search { Chain }
import ./swarm { Tide }
import ./tracing { Trace }
import ./whole_hints { keeps_lights_on, points }

data Tally { for_gold: Int = 0, for_lights: Int = 0, tied: Int = 0, hopeless: Int = 0 }

// `plain` is where the key would leave the chain if no chain were better than another.
fn check_key(night: Night, plain: Chain, trace: Trace, edit tally: Tally) {
  if night.bay.flaw(plain) is not none {
    expect trace.cells == plain
    return
  }

  chains = search.chains_spelling(night.bay, spelling(night.bay.jellies_at(plain)))
  safe = chains.filter(chain => keeps_lights_on(night, chain))
  allowed = if safe.is_empty() { chains } else { safe }
  best = allowed.filter(chain => allowed.all(other => points(night, chain) >= points(night, other)))
  expect best.has(trace.cells)
  if best.has(plain) {
    expect trace.cells == plain
    if best[0] != plain { tally.tied += 1 }
  } else if safe.is_empty() {
    tally.hopeless += 1
  } else if safe.has(plain) {
    tally.for_gold += 1
  } else {
    tally.for_lights += 1
  }
}

// Each key comes after a refused letter and its Backspace, and maybe the right arrow.
fn meddle(night: Night, edit trace: Trace, moves_chain: Bool) {
  if moves_chain { trace.move_to_other_chain(night.bay) }
  before = copy trace.cells
  trace.type_letter(night, 'q')
  expect trace.cells == before
  trace.take_back(night)
  expect trace.cells == before
}

fn check_word(night: Night, word: Str, moves_chain: Bool, edit tally: Tally) {
  var trace = Trace()
  for i, letter in word.bytes {
    meddle(night, edit trace, moves_chain)
    chains = search.chains_spelling(night.bay, word[..i + 1])
    plain = copy (chains.first_where(chain => chain.starts_with(trace.cells)) else chains[0])
    trace.type_letter(night, letter)
    check_key(night, plain, trace, edit tally)
  }

  while not trace.cells.is_empty() {
    meddle(night, edit trace, moves_chain)
    plain = trace.cells[..trace.cells.size - 1].list()
    trace.take_back(night)
    check_key(night, plain, trace, edit tally)
  }
}

fn check_words(night: Night, chains: [Chain], edit tally: Tally) {
  for i, chain in chains {
    check_word(night, spelling(night.bay.jellies_at(chain)), i % 2 == 0, edit tally)
  }
}

test "a key leaves a word on its best chain, and moves it only to a better one" {
  set_time_limit(3m)
  var tally = Tally {}
  for tide in Tide.all {
    for seed in 0..15 {
      play_badly(tide, seed, words_seen: 12, (night, seen) => check_words(night, seen, edit tally))
    }
  }

  // The nights have to reach what they're meant to check.
  expect tally.for_gold > 10 and tally.for_lights > 10 and tally.tied > 10 and tally.hopeless > 10
}
