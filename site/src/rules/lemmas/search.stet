part of search

// The start of a chain is a chain, which spells the start of its letters.
proof fn starts_of_chains(bay: Bay, chain: [Cell], size: Int) {
  require bay.has_chain(chain) and 0 <= size <= chain.size
  claim bay.has_chain(chain[..size])
    and bay.letters_in(chain[..size]) == bay.letters_in(chain)[..size]
}

// When a chain can take one more cell.
proof fn one_more_link(bay: Bay, chain: [Cell], cell: Cell) {
  require bay.has_chain(chain)
  claim bay.has_chain(chain + [cell])
    == (bay.has_jelly(cell)
      and not chain.has(cell)
      and (chain.is_empty() or chain[chain.size - 1].touches(cell)))
}
