// Finds chains among the stuck jellyfish, for typed words, hints and calls. It only proposes them:
// judging.stet says which is best, and Bay.lift whether one can be lifted.
import ./bay { Bay }
import ./grid { Cell, lane_count, lane_depth }
import ./jelly { spelling }
import ../words/words

part lemmas/search

pub type Chain = List<Cell>

pub fn stuck_cells(bay: Bay) -> List<Cell> {
  claim every cell: Cell { result.has(cell) == bay.has_jelly(cell) }

  var cells = List<Cell>()
  for lane in 0..lane_count {
    for row in 0..bay.piles[lane].size {
      invariant every cell: Cell {
        cells.has(cell)
          == (bay.has_jelly(cell) and (cell.lane < lane or (cell.lane == lane and cell.row < row)))
      }

      cells.push(Cell { lane, row })
    }
  }

  cells
}

// Every way to add one of the cells to one of the chains.
fn extensions(bay: Bay, chains: [Chain], cells: [Cell]) -> List<Chain> {
  proved require every chain in chains { bay.has_chain(chain) }
  proved require every cell in cells { bay.has_jelly(cell) }
  claim every grown in result { grows_from(bay, grown, chains) }
  claim every grown: Chain {
    if grows_from(bay, grown, chains) and cells.has(grown[grown.size - 1]) { result.has(grown) }
  }

  var longer = List<Chain>()
  for i, chain in chains {
    for j, cell in cells {
      invariant every grown in longer { grows_from(bay, grown, chains) }
      invariant every grown: Chain {
        if grows_from(bay, grown, chains[..i]) and cells.has(grown[grown.size - 1]) {
          longer.has(grown)
        }
      }

      invariant every tried in cells[..j] {
        if bay.has_chain(chain + [tried]) { longer.any(grown => grown == chain + [tried]) }
      }

      proof one_more_link(bay, chain, cell)
      is_in_reach = chain.last()?.touches(cell) else true
      if is_in_reach and not chain.has(cell) { longer.push(chain + [cell]) }
    }
  }

  longer
}

spec fn grows_from(bay: Bay, grown: [Cell], chains: [Chain]) -> Bool {
  bay.has_chain(grown)
    and not grown.is_empty()
    and chains.any(chain => chain == grown[..grown.size - 1])
}

pub fn letters_of(bay: Bay, chain: [Cell]) -> Text {
  require chain.all(cell => bay.has_jelly(cell))
  claim result.bytes == bay.letters_in(chain)

  spelling(bay.jellies_at(chain))
}

// Every chain that spells these letters, with any that have a golden jellyfish first. The player
// sees that order, though only whole words are judged: letters that aren't a word yet go on the
// first chain that fits, and the right arrow goes through the chains in turn.
pub fn chains_spelling(bay: Bay, letters: Str) -> List<Chain> {
  claim never panics
  claim terminates
  claim every chain: Chain {
    result.has(chain) == (bay.has_chain(chain) and bay.letters_in(chain) == letters.bytes)
  }

  var chains: List<Chain> = [[]]
  for i, _ in letters.bytes {
    invariant every chain in chains {
      bay.has_chain(chain) and bay.letters_in(chain) == letters.bytes[..i]
    }

    invariant every chain: Chain {
      if bay.has_chain(chain) and bay.letters_in(chain) == letters.bytes[..i] { chains.has(chain) }
    }

    prove every chain: Chain {
      if bay.has_chain(chain) and bay.letters_in(chain) == letters.bytes[..i + 1] {
        grows_from(bay, chain, chains)
      }
    } by {
      starts_of_chains(bay, chain, i)
    }

    chains = extensions(bay, chains, stuck_cells(bay))
      .filter(chain => letters.starts_with(letters_of(bay, chain)))
  }

  chains.sorted_by(chain => not bay.jellies_at(chain).any(jelly => jelly.is_golden))
}

pub fn every_word(bay: Bay) -> List<Chain> {
  claim every chain: Chain { result.has(chain) == bay.can_lift(chain) }

  whole_words(bay, leads_from(bay, [[]]))
}

// A lead is a chain that spells the start of a word, or all of it.
spec fn is_lead(bay: Bay, chain: [Cell]) -> Bool {
  bay.has_chain(chain) and words.is_start_of_listed(bay.letters_in(chain))
}

spec fn begins_with_any(chain: [Cell], starts: [Chain]) -> Bool {
  starts.any(start => chain.starts_with(start))
}

// These chains, and every lead that begins with one of them.
fn leads_from(bay: Bay, starts: [Chain]) -> List<Chain> {
  proved require every chain in starts { bay.has_chain(chain) }
  claim every chain in result { bay.has_chain(chain) }
  claim every lead: Chain {
    if is_lead(bay, lead) and begins_with_any(lead, starts) { result.has(lead) }
  }

  cells = stuck_cells(bay)
  var found = List<Chain>(), chains = starts.list()
  spec var rounds = 0
  while not chains.is_empty() {
    invariant every chain in chains { bay.has_chain(chain) and chain.size >= rounds }

    // Every lead that's still to be found begins with one of the chains.
    invariant every lead: Chain {
      if is_lead(bay, lead) and begins_with_any(lead, starts) {
        found.has(lead) or begins_with_any(lead, chains)
      }
    }

    decreases max(lane_count * lane_depth + 1 - rounds, 0)

    proof grid.a_chain_fits_the_grid(chains[0])
    longer = word_beginnings(bay, extensions(bay, chains, cells))
    prove every lead: Chain {
      if is_lead(bay, lead) and begins_with_any(lead, chains) {
        chains.has(lead) or begins_with_any(lead, longer)
      }
    } by {
      no_lead_is_dropped(bay, chains, longer, lead)
    }

    found.extend(chains)
    chains = longer
    spec rounds += 1
  }

  found
}

// A wave only adds to the tops of the piles, so a bay's leads outlast it. Keeping them saves most
// of the work of finding out what each of several waves would bring.
pub type Survey { pub readonly bay: Bay, leads: List<Chain> }
  claim every lead in @leads { @bay.has_chain(lead) }
  claim every lead: Chain {
    if is_lead(@bay, lead) { @leads.has(lead) }
  }

pub fn Survey.new(bay: Bay) -> Survey {
  claim identical(result.bay, bay)

  Survey { bay, leads: leads_from(bay, [[]]) }
}

pub fn Survey.words(self) -> List<Text> {
  claim every word: Text { result.has(word) == @bay.offers(word) }

  spellings(@bay, whole_words(@bay, @leads))
}

spec fn has_grown_into(bay: Bay, later: Bay) -> Bool {
  every lane in 0..lane_count { later.piles[lane].starts_with(bay.piles[lane]) }
}

// The words that run through a jellyfish which has landed since the survey.
pub fn Survey.words_brought(self, later: Bay) -> List<Text> {
  proved require has_grown_into(@bay, later)
  claim every word in result { later.offers(word) }
  claim every word: Text {
    if later.offers(word) and not @bay.offers(word) { result.has(word) }
  }

  landed = stuck_cells(later).filter(cell => not @bay.has_jelly(cell))
  starts = word_beginnings(later, extensions(later, @leads, landed))
  prove every word: Chain {
    if later.can_lift(word) and not @bay.has_chain(word) { begins_with_any(word, starts) }
  } by {
    new_leads_grow_from_old(self, later, starts, word)
  }

  chains = whole_words(later, leads_from(later, starts))
  prove every word: Chain {
    if later.can_lift(word) and not @bay.has_chain(word) { chains.has(word) }
  }

  spellings(later, chains)
}

fn spellings(bay: Bay, chains: [Chain]) -> List<Text> {
  proved require every chain in chains { bay.can_lift(chain) }
  claim every word in result { bay.offers(word) }
  claim every chain in chains {
    every word: Text {
      if word.bytes == bay.letters_in(chain) { result.has(word) }
    }
  }

  chains.map(chain => letters_of(bay, chain))
}

fn word_beginnings(bay: Bay, chains: [Chain]) -> List<Chain> {
  proved require every chain in chains { bay.has_chain(chain) }
  claim every chain in result { chains.has(chain) }
  claim every chain in chains {
    if words.is_start_of_listed(bay.letters_in(chain)) { result.has(chain) }
  }

  chains.filter(chain => words.begins_word(letters_of(bay, chain)))
}

fn whole_words(bay: Bay, chains: [Chain]) -> List<Chain> {
  proved require every chain in chains { bay.has_chain(chain) }
  claim every chain in result { bay.can_lift(chain) }
  claim every chain in chains {
    if bay.can_lift(chain) { result.has(chain) }
  }

  chains.filter(chain => words.is_word(letters_of(bay, chain)))
}
