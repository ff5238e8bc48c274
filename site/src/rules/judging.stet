// Decides which chain is best. A hint and a typed word follow one rule: keep the lights on, and
// then score most. `best_of` carries it out, and `is_as_good` states it for the claims.
import ./forecast { Forecast }
import ./grid { lane_count, lane_depth }
import ./night { Night, played }
import ./search { Chain }

part lemmas/judging

// What a hint traces. Of equals, it's the first that the search finds.
pub fn best_word(night: Night) -> Chain? {
  claim never panics
  claim terminates
  claim if result is some(best) { night.bay.can_lift(best) }

  // No word is better, and there's none only when no word can be lifted.
  claim every other: Chain {
    if night.bay.can_lift(other) { result is some(best) and is_as_good(night, best, other) }
  }

  best_of(night, search.every_word(night.bay))
}

// Where a typed word goes. Of the chains that spell what this one does, it's the best, and of
// equals it's this one.
pub fn best_chain_like(night: Night, chain: Chain) -> Chain {
  spec bay = night.bay
  proved require bay.can_lift(chain)
  claim bay.can_lift(result) and bay.letters_in(result) == bay.letters_in(chain)
  claim is_best_chain(night, result)
  claim if is_best_chain(night, chain) { result == chain }

  chains = [chain] + search.chains_spelling(night.bay, search.letters_of(night.bay, chain))
  prove every other: Chain {
    chains.has(other) == (bay.can_lift(other) and bay.letters_in(other) == bay.letters_in(chain))
  }

  best_of(night, chains) else panic("a word has no chain")
}

// The best-scoring chain that keeps the lights on, or if none does, the best-scoring of all. The
// sort is stable, so of equals it's the first.
fn best_of(night: Night, chains: [Chain]) -> Chain? {
  proved require every chain in chains { night.bay.can_lift(chain) }
  claim if result is some(best) { chains.has(best) }
  claim every other in chains { result is some(best) and is_as_good(night, best, other) }
  claim if chains.first() is some(first) and chains.all(other => is_as_good(night, first, other)) {
    result == first
  }

  prove every chain in chains { chain.size <= lane_count * lane_depth } by {
    grid.a_chain_fits_the_grid(chain)
  }

  // A forecast plays a whole move, so they're only made as far down the ranking as is needed.
  ranked = chains.sorted_by(chain => -score_of(night, chain))
  for i, chain in ranked {
    invariant every passed in ranked[..i] { not keeps_lights_on(night, passed) }

    if Forecast(night, chain).patience > 0 { return chain }
  }

  ranked.first()
}

fn score_of(night: Night, chain: Chain) -> Int {
  claim if night.bay.can_lift(chain) { result == points_for(night, chain) }

  night.haul_for(night.bay.jellies_at(chain)).points
}

// Keeping the lights on comes first, and then the score.
spec fn is_as_good(night: Night, chain: Chain, other: Chain) -> Bool {
  if keeps_lights_on(night, chain) == keeps_lights_on(night, other) {
    points_for(night, chain) >= points_for(night, other)
  } else {
    keeps_lights_on(night, chain)
  }
}

// Whether no other chain of the same word is better.
pub spec fn is_best_chain(night: Night, chain: Chain) -> Bool {
  every other: Chain {
    if night.bay.can_lift(other) and night.bay.letters_in(other) == night.bay.letters_in(chain) {
      is_as_good(night, chain, other)
    }
  }
}

// Whether the gauge reads more than 0 while the chain is traced.
spec fn keeps_lights_on(night: Night, chain: Chain) -> Bool {
  opaque

  Forecast(night, chain).patience > 0
}

// This works the score out for itself, so that a slip in the game's scoring can't change it too.
spec fn points_for(night: Night, chain: Chain) -> Int {
  opaque

  is_golden = any cell in chain {
    night.bay.piles[cell.lane].get(cell.row) is some(jelly) and jelly.is_golden
  }

  bonus = if night.is_answered_by(:lift(chain)) { 500 } else { 0 }
  bonus + chain.size * (chain.size - 2) * if is_golden { 20 } else { 10 }
}

// Whoever follows a hint never loses a night that another word, or waiting, would have kept going.
pub proof fn a_hint_never_throws_the_night_away(night: Night, hint: Chain, other: Chain) {
  spec hinted = played(night, :lift(hint))
  spec lifted = played(night, :lift(other))
  spec waited = played(night, :wait)

  require best_word(night) == hint

  // A forecast is proved to end without a panic, so this only rules out running out of memory.
  require Forecast(night, hint) returns _ and Forecast(night, other) returns _

  claim if night.bay.can_lift(other) and lifted.ending() != :blackout {
    hinted.ending() != :blackout
  }

  claim if waited.ending() != :blackout { hinted.ending() != :blackout }

  the_gauge_foretells_a_blackout(night, hint)
  if night.bay.can_lift(other) { the_gauge_foretells_a_blackout(night, other) }
  a_word_costs_no_more_than_waiting(night, hint)
}

// Whoever lifts a word by its best chain never loses a night that another of its chains would have
// kept going.
pub proof fn a_best_chain_never_throws_the_night_away(night: Night, best: Chain, other: Chain) {
  spec bay = night.bay

  require bay.can_lift(best) and is_best_chain(night, best)
  require bay.can_lift(other) and bay.letters_in(other) == bay.letters_in(best)
  require Forecast(night, best) returns _ and Forecast(night, other) returns _

  claim if played(night, :lift(other)).ending() != :blackout {
    played(night, :lift(best)).ending() != :blackout
  }

  the_gauge_foretells_a_blackout(night, best)
  the_gauge_foretells_a_blackout(night, other)
}
