// Finds chains among the stuck jellyfish, for typed words and for hints. It only proposes them,
// and Bay.lift decides.
import ./bay { Bay }
import ./grid { Cell, lane_count }
import ./jelly { spelling }
import ./night { haul_of }
import ../words/words

pub type Chain = List<Cell>

pub fn stuck_cells(bay: Bay) -> List<Cell> {
  var cells = List<Cell>()
  for lane in 0..lane_count {
    for row in 0..bay.piles[lane].size { cells.push(Cell { lane, row }) }
  }

  cells
}

// Every way to add one more jellyfish to one of the chains.
fn extensions(bay: Bay, chains: [Chain]) -> List<Chain> {
  cells = stuck_cells(bay)
  var longer = List<Chain>()
  for chain in chains {
    for cell in cells {
      is_in_reach = chain.last()?.touches(cell) else true
      if is_in_reach and not chain.has(cell) { longer.push(chain + [cell]) }
    }
  }

  longer
}

fn letters_of(bay: Bay, chain: [Cell]) -> Text { spelling(bay.jellies_at(chain)) }

// Every chain that spells these letters, with any that have a golden jellyfish first.
pub fn chains_spelling(bay: Bay, letters: Str) -> List<Chain> {
  var chains: List<Chain> = [[]]
  for _ in letters.bytes {
    chains = extensions(bay, chains).filter(chain => letters.starts_with(letters_of(bay, chain)))
  }

  chains.sorted_by(chain => not haul_of(bay.jellies_at(chain)).is_golden)
}

pub fn every_word(bay: Bay) -> List<Chain> {
  var found = List<Chain>()
  var chains: List<Chain> = [[]]
  while not chains.is_empty() {
    chains = extensions(bay, chains).filter(chain => words.begins_word(letters_of(bay, chain)))
    found.extend(chains.filter(chain => words.is_word(letters_of(bay, chain))))
  }

  found
}

pub fn best_word(bay: Bay) -> Chain? {
  every_word(bay).max_by(chain => haul_of(bay.jellies_at(chain)).points)
}
