// Finds chains among the stuck jellyfish, for typed words, hints and calls. It only proposes them,
// and Bay.lift decides.
import ./bay { Bay }
import ./forecast { Forecast }
import ./grid { Cell, lane_count, lane_depth }
import ./jelly { spelling }
import ./night { Move, Night, haul_of, played }
import ../words/words

part lemmas/search

pub type Chain = List<Cell>

pub fn stuck_cells(bay: Bay) -> List<Cell> {
  claim every cell: Cell { result.has(cell) == bay.has_jelly(cell) }

  var cells = List<Cell>()
  for lane in 0..lane_count {
    for row in 0..bay.piles[lane].size {
      invariant every cell: Cell {
        cells.has(cell)
          == (bay.has_jelly(cell) and (cell.lane < lane or (cell.lane == lane and cell.row < row)))
      }

      cells.push(Cell { lane, row })
    }
  }

  cells
}

// Every way to add one of the cells to one of the chains.
fn extensions(bay: Bay, chains: [Chain], cells: [Cell]) -> List<Chain> {
  proved require every chain in chains { bay.has_chain(chain) }
  proved require every cell in cells { bay.has_jelly(cell) }
  claim every grown in result { grows_from(bay, grown, chains) }
  claim every grown: Chain {
    if grows_from(bay, grown, chains) and cells.has(grown[grown.size - 1]) { result.has(grown) }
  }

  var longer = List<Chain>()
  for i, chain in chains {
    for j, cell in cells {
      invariant every grown in longer { grows_from(bay, grown, chains) }
      invariant every grown: Chain {
        if grows_from(bay, grown, chains[..i]) and cells.has(grown[grown.size - 1]) {
          longer.has(grown)
        }
      }

      invariant every tried in cells[..j] {
        if bay.has_chain(chain + [tried]) { longer.any(grown => grown == chain + [tried]) }
      }

      proof one_more_link(bay, chain, cell)
      is_in_reach = chain.last()?.touches(cell) else true
      if is_in_reach and not chain.has(cell) { longer.push(chain + [cell]) }
    }
  }

  longer
}

spec fn grows_from(bay: Bay, grown: [Cell], chains: [Chain]) -> Bool {
  bay.has_chain(grown)
    and not grown.is_empty()
    and chains.any(chain => chain == grown[..grown.size - 1])
}

fn letters_of(bay: Bay, chain: [Cell]) -> Text {
  require chain.all(cell => bay.has_jelly(cell))
  claim result.bytes == bay.letters_in(chain)

  spelling(bay.jellies_at(chain))
}

// Every chain that spells these letters, with any that have a golden jellyfish first.
pub fn chains_spelling(bay: Bay, letters: Str) -> List<Chain> {
  claim never panics
  claim terminates
  claim every chain: Chain {
    result.has(chain) == (bay.has_chain(chain) and bay.letters_in(chain) == letters.bytes)
  }

  var chains: List<Chain> = [[]]
  for i, _ in letters.bytes {
    invariant every chain in chains {
      bay.has_chain(chain) and bay.letters_in(chain) == letters.bytes[..i]
    }

    invariant every chain: Chain {
      if bay.has_chain(chain) and bay.letters_in(chain) == letters.bytes[..i] { chains.has(chain) }
    }

    prove every chain: Chain {
      if bay.has_chain(chain) and bay.letters_in(chain) == letters.bytes[..i + 1] {
        grows_from(bay, chain, chains)
      }
    } by {
      starts_of_chains(bay, chain, i)
    }

    chains = extensions(bay, chains, stuck_cells(bay))
      .filter(chain => letters.starts_with(letters_of(bay, chain)))
  }

  prove every chain in chains { chain.size <= lane_count * lane_depth } by {
    grid.a_chain_fits_the_grid(chain)
  }

  chains.sorted_by(chain => not haul_of(bay.jellies_at(chain)).is_golden)
}

pub fn every_word(bay: Bay) -> List<Chain> {
  claim every chain: Chain { result.has(chain) == bay.can_lift(chain) }

  whole_words(bay, leads_from(bay, [[]]))
}

// A lead is a chain that spells the start of a word, or all of it.
spec fn is_lead(bay: Bay, chain: [Cell]) -> Bool {
  bay.has_chain(chain) and words.is_start_of_listed(bay.letters_in(chain))
}

spec fn begins_with_any(chain: [Cell], starts: [Chain]) -> Bool {
  starts.any(start => chain.starts_with(start))
}

// These chains, and every lead that begins with one of them.
fn leads_from(bay: Bay, starts: [Chain]) -> List<Chain> {
  proved require every chain in starts { bay.has_chain(chain) }
  claim every chain in result { bay.has_chain(chain) }
  claim every lead: Chain {
    if is_lead(bay, lead) and begins_with_any(lead, starts) { result.has(lead) }
  }

  cells = stuck_cells(bay)
  var found = List<Chain>(), chains = starts.list()
  spec var rounds = 0
  while not chains.is_empty() {
    invariant every chain in chains { bay.has_chain(chain) and chain.size >= rounds }

    // Every lead that's still to be found begins with one of the chains.
    invariant every lead: Chain {
      if is_lead(bay, lead) and begins_with_any(lead, starts) {
        found.has(lead) or begins_with_any(lead, chains)
      }
    }

    decreases max(lane_count * lane_depth + 1 - rounds, 0)

    proof grid.a_chain_fits_the_grid(chains[0])
    longer = word_beginnings(bay, extensions(bay, chains, cells))
    prove every lead: Chain {
      if is_lead(bay, lead) and begins_with_any(lead, chains) {
        chains.has(lead) or begins_with_any(lead, longer)
      }
    } by {
      no_lead_is_dropped(bay, chains, longer, lead)
    }

    found.extend(chains)
    chains = longer
    spec rounds += 1
  }

  found
}

// A wave only adds to the tops of the piles, so a bay's leads outlast it. Keeping them saves most
// of the work of finding out what each of several waves would bring.
pub type Survey { pub readonly bay: Bay, leads: List<Chain> }
  claim every lead in @leads { @bay.has_chain(lead) }
  claim every lead: Chain {
    if is_lead(@bay, lead) { @leads.has(lead) }
  }

pub fn Survey.new(bay: Bay) -> Survey {
  claim identical(result.bay, bay)

  Survey { bay, leads: leads_from(bay, [[]]) }
}

pub fn Survey.words(self) -> List<Text> {
  claim every word: Text { result.has(word) == @bay.offers(word) }

  spellings(@bay, whole_words(@bay, @leads))
}

spec fn has_grown_into(bay: Bay, later: Bay) -> Bool {
  every lane in 0..lane_count { later.piles[lane].starts_with(bay.piles[lane]) }
}

// The words that run through a jellyfish which has landed since the survey.
pub fn Survey.words_brought(self, later: Bay) -> List<Text> {
  proved require has_grown_into(@bay, later)
  claim every word in result { later.offers(word) }
  claim every word: Text {
    if later.offers(word) and not @bay.offers(word) { result.has(word) }
  }

  landed = stuck_cells(later).filter(cell => not @bay.has_jelly(cell))
  starts = word_beginnings(later, extensions(later, @leads, landed))
  prove every word: Chain {
    if later.can_lift(word) and not @bay.has_chain(word) { begins_with_any(word, starts) }
  } by {
    new_leads_grow_from_old(self, later, starts, word)
  }

  chains = whole_words(later, leads_from(later, starts))
  prove every word: Chain {
    if later.can_lift(word) and not @bay.has_chain(word) { chains.has(word) }
  }

  spellings(later, chains)
}

fn spellings(bay: Bay, chains: [Chain]) -> List<Text> {
  proved require every chain in chains { bay.can_lift(chain) }
  claim every word in result { bay.offers(word) }
  claim every chain in chains {
    every word: Text {
      if word.bytes == bay.letters_in(chain) { result.has(word) }
    }
  }

  chains.map(chain => letters_of(bay, chain))
}

fn word_beginnings(bay: Bay, chains: [Chain]) -> List<Chain> {
  proved require every chain in chains { bay.has_chain(chain) }
  claim every chain in result { chains.has(chain) }
  claim every chain in chains {
    if words.is_start_of_listed(bay.letters_in(chain)) { result.has(chain) }
  }

  chains.filter(chain => words.begins_word(letters_of(bay, chain)))
}

fn whole_words(bay: Bay, chains: [Chain]) -> List<Chain> {
  proved require every chain in chains { bay.has_chain(chain) }
  claim every chain in result { bay.can_lift(chain) }
  claim every chain in chains {
    if bay.can_lift(chain) { result.has(chain) }
  }

  chains.filter(chain => words.is_word(letters_of(bay, chain)))
}

// What a hint traces: the best-scoring word that keeps the lights on, or if none does, the
// best-scoring of all.
pub fn best_word(night: Night) -> Chain? {
  spec bay = night.bay
  claim never panics
  claim terminates

  // A hint can always be lifted, and there's none only when no word can be.
  claim if result is some(best) { bay.can_lift(best) }
  claim every chain: Chain {
    if bay.can_lift(chain) { result is not none }
  }

  // It keeps the lights on if any word does.
  claim every chain: Chain {
    if bay.can_lift(chain) and keeps_lights_on(night, chain) {
      result is some(best) and keeps_lights_on(night, best)
    }
  }

  // A word scores more than the hint only if it ends in a blackout, and the hint doesn't.
  claim every chain: Chain {
    if bay.can_lift(chain) and result is some(best) and bay.can_lift(best) {
      night.haul_for(bay.jellies_at(best)).points >= night.haul_for(bay.jellies_at(chain)).points
        or (keeps_lights_on(night, best) and not keeps_lights_on(night, chain))
    }
  }

  chains = every_word(night.bay)
  prove every chain in chains { chain.size <= lane_count * lane_depth } by {
    grid.a_chain_fits_the_grid(chain)
  }

  // A forecast plays a whole move, so they're only made as far down the ranking as is needed.
  ranked = chains.sorted_by(chain => -night.haul_for(night.bay.jellies_at(chain)).points)
  prove every chain in ranked { bay.can_lift(chain) }
  prove every chain: Chain {
    if bay.can_lift(chain) { ranked.has(chain) }
  }

  for i, chain in ranked {
    invariant every passed in ranked[..i] { not keeps_lights_on(night, passed) }

    if Forecast(night, chain).patience > 0 { return chain }
  }

  ranked.first()
}

// Whether the gauge reads more than 0 while the chain is traced.
spec fn keeps_lights_on(night: Night, chain: Chain) -> Bool {
  opaque

  Forecast(night, chain).patience > 0
}

// The best chain of the word that this one spells. Of equals, it's this one.
pub fn best_chain_like(night: Night, chain: Chain) -> Chain {
  spec bay = night.bay
  proved require bay.can_lift(chain)
  claim bay.can_lift(result) and bay.letters_in(result) == bay.letters_in(chain)
  claim is_best_chain(night, result)
  claim if is_best_chain(night, chain) { result == chain }

  chains = [chain] + chains_spelling(night.bay, letters_of(night.bay, chain))
  prove every other: Chain {
    chains.has(other) == (bay.can_lift(other) and bay.letters_in(other) == bay.letters_in(chain))
  }

  chains.max_by(other => merit(night, other)) else panic("a word has no chain")
}

// Whether lifting it keeps the lights on, and then what it scores.
fn merit(night: Night, chain: Chain) -> (Bool, Int) {
  proved require night.bay.can_lift(chain)
  claim result.0 == keeps_lights_on(night, chain)
  claim result.1 == points_for(night, chain)

  proof grid.a_chain_fits_the_grid(chain)
  (Forecast(night, chain).patience > 0, night.haul_for(night.bay.jellies_at(chain)).points)
}

// Whether no other chain of the same word is better, as a hint is judged.
pub spec fn is_best_chain(night: Night, chain: Chain) -> Bool {
  every other: Chain {
    if night.bay.can_lift(other) and night.bay.letters_in(other) == night.bay.letters_in(chain) {
      is_as_good(night, chain, other)
    }
  }
}

// Keeping the lights on comes first, and then the score.
spec fn is_as_good(night: Night, chain: Chain, other: Chain) -> Bool {
  if keeps_lights_on(night, chain) == keeps_lights_on(night, other) {
    points_for(night, chain) >= points_for(night, other)
  } else {
    keeps_lights_on(night, chain)
  }
}

spec fn points_for(night: Night, chain: Chain) -> Int {
  opaque

  is_golden = any cell in chain {
    night.bay.piles[cell.lane].get(cell.row) is some(jelly) and jelly.is_golden
  }

  bonus = if night.is_answered_by(:lift(chain)) { 500 } else { 0 }
  bonus + chain.size * (chain.size - 2) * if is_golden { 20 } else { 10 }
}

// Whoever follows a hint never loses a night that another word, or waiting, would have kept going.
pub proof fn a_hint_never_throws_the_night_away(night: Night, hint: Chain, other: Chain) {
  spec hinted = played(night, :lift(hint))
  spec lifted = played(night, :lift(other))
  spec waited = played(night, :wait)

  require best_word(night) == hint

  // A forecast is proved to end without a panic, so this only rules out running out of memory.
  require Forecast(night, hint) returns _ and Forecast(night, other) returns _

  claim if night.bay.can_lift(other) and lifted.ending() != :blackout {
    hinted.ending() != :blackout
  }

  claim if waited.ending() != :blackout { hinted.ending() != :blackout }

  the_gauge_foretells_a_blackout(night, hint)
  if night.bay.can_lift(other) { the_gauge_foretells_a_blackout(night, other) }
  a_word_costs_no_more_than_waiting(night, hint)
}

// Whoever lifts a word by its best chain never loses a night that another of its chains would have
// kept going.
pub proof fn a_best_chain_never_throws_the_night_away(night: Night, best: Chain, other: Chain) {
  spec bay = night.bay

  require bay.can_lift(best) and is_best_chain(night, best)
  require bay.can_lift(other) and bay.letters_in(other) == bay.letters_in(best)
  require Forecast(night, best) returns _ and Forecast(night, other) returns _

  claim if played(night, :lift(other)).ending() != :blackout {
    played(night, :lift(best)).ending() != :blackout
  }

  the_gauge_foretells_a_blackout(night, best)
  the_gauge_foretells_a_blackout(night, other)
}
