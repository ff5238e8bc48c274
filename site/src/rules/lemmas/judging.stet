part of judging

proof fn a_word_costs_no_more_than_waiting(night: Night, chain: Chain) {
  require night.bay.can_lift(chain)
  claim played(night, :lift(chain)).patience >= played(night, :wait).patience

  prove range_list(0, lane_count).count(lane => {
    night.bay.is_shut[lane]
      or (night.bay.is_blocked(lane) and not chain.any(cell => cell.lane == lane))
  })
    <= range_list(0, lane_count)
      .count(lane => night.bay.is_shut[lane] or night.bay.is_blocked(lane))
}

proof fn the_gauge_foretells_a_blackout(night: Night, chain: Chain) {
  spec outcome = played(night, :lift(chain))

  require night.bay.can_lift(chain)

  claim if Forecast(night, chain) returns _ {
    keeps_lights_on(night, chain) == (outcome.ending() != :blackout)
  }

  prove Forecast(night, chain).patience == outcome.patience
  prove keeps_lights_on(night, chain) == (Forecast(night, chain).patience > 0) by {
    unfold keeps_lights_on(night, chain) 1
  }
}
