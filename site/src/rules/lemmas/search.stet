part of search

// The start of a chain is a chain, which spells the start of its letters.
proof fn starts_of_chains(bay: Bay, chain: [Cell], size: Int) {
  require bay.has_chain(chain) and 0 <= size <= chain.size
  claim bay.has_chain(chain[..size])
    and bay.letters_in(chain[..size]) == bay.letters_in(chain)[..size]
}

// When a chain can take one more cell.
proof fn one_more_link(bay: Bay, chain: [Cell], cell: Cell) {
  require bay.has_chain(chain)
  claim bay.has_chain(chain + [cell])
    == (bay.has_jelly(cell)
      and not chain.has(cell)
      and (chain.is_empty() or chain[chain.size - 1].touches(cell)))
}

// Whether the chains include the first `size` cells of every word that has so many.
spec fn begin_all_words(bay: Bay, chains: [Chain], size: Int) -> Bool {
  require size >= 0

  every word: Chain {
    if bay.can_lift(word) and word.size >= size { chains.any(chain => chain == word[..size]) }
  }
}

// Growing the chains by one, and dropping those that begin no word, loses no word.
proof fn no_word_is_dropped(
  bay: Bay,
  chains: [Chain],
  longer: [Chain],
  promising: [Chain],
  size: Int,
) {
  require size >= 0 and begin_all_words(bay, chains, size)
  require every grown: Chain {
    if grows_from(bay, grown, chains) { longer.has(grown) }
  }

  require every chain in longer {
    if words.is_start_of_listed(bay.letters_in(chain)) { promising.has(chain) }
  }

  claim begin_all_words(bay, promising, size + 1)
  claim every word: Chain {
    if bay.can_lift(word) and word.size == size + 1 { promising.has(word) }
  }

  prove every word: Chain {
    if bay.can_lift(word) and word.size > size { promising.any(chain => chain == word[..size + 1]) }
  } by {
    starts_of_chains(bay, word, size + 1)
  }
}
