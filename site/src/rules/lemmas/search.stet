part of search

// The start of a chain is a chain, which spells the start of its letters.
proof fn starts_of_chains(bay: Bay, chain: [Cell], size: Int) {
  require bay.has_chain(chain) and 0 <= size <= chain.size
  claim bay.has_chain(chain[..size])
    and bay.letters_in(chain[..size]) == bay.letters_in(chain)[..size]
}

// When a chain can take one more cell.
proof fn one_more_link(bay: Bay, chain: [Cell], cell: Cell) {
  require bay.has_chain(chain)
  claim bay.has_chain(chain + [cell])
    == (bay.has_jelly(cell)
      and not chain.has(cell)
      and (chain.is_empty() or chain[chain.size - 1].touches(cell)))
}

// The start of a lead is a lead.
proof fn starts_of_leads(bay: Bay, lead: [Cell], size: Int) {
  require is_lead(bay, lead) and 0 <= size <= lead.size
  claim is_lead(bay, lead[..size])
}

// Growing the chains by one, and dropping those that begin no word, loses no lead.
proof fn no_lead_is_dropped(bay: Bay, chains: [Chain], longer: [Chain], lead: Chain) {
  require every grown: Chain {
    if grows_from(bay, grown, chains) and is_lead(bay, grown) { longer.has(grown) }
  }

  require is_lead(bay, lead) and begins_with_any(lead, chains)
  claim chains.has(lead) or begins_with_any(lead, longer)

  if chains.first_where(chain => lead.starts_with(chain)) is some(start)
      and start.size < lead.size {
    starts_of_leads(bay, lead, start.size + 1)
  }
}

proof fn chains_outlast_a_wave(bay: Bay, later: Bay, chain: [Cell]) {
  require has_grown_into(bay, later) and bay.has_chain(chain)
  claim later.has_chain(chain) and later.letters_in(chain) == bay.letters_in(chain)
}

// Up to its first jellyfish that has just landed, a new lead is an old one.
proof fn new_leads_grow_from_old(survey: Survey, later: Bay, starts: [Chain], lead: Chain) {
  require has_grown_into(survey.bay, later)
  require every grown: Chain {
    if grows_from(later, grown, survey.leads)
        and not survey.bay.has_jelly(grown[grown.size - 1])
        and is_lead(later, grown) {
      starts.has(grown)
    }
  }

  require is_lead(later, lead) and not survey.bay.has_chain(lead)
  claim begins_with_any(lead, starts)

  if lead.find_where(cell => not survey.bay.has_jelly(cell)) is some(first_new) {
    starts_of_leads(later, lead, first_new)
    starts_of_leads(later, lead, first_new + 1)
    chains_outlast_a_wave(survey.bay, later, lead[..first_new])
    prove is_lead(survey.bay, lead[..first_new])
    prove grows_from(later, lead[..first_new + 1], survey.leads)
  }
}
