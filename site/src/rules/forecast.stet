// What the next wave will do. This plays the move on a copy of the night, so it can't disagree with
// the rules.
import ./grid { Cell, Lane }
import ./jelly { Jelly }
import ./night { Night, Patience }

// The lane is none for a jellyfish that no screen will draw.
pub data Landing { jelly: Jelly, lane: Lane? }

// The landings are in the order in which they'll happen.
pub data Forecast { draws: List<Size>, landings: List<Landing>, patience: Patience }

// Supposes that the traced cells are lifted, if they're a word, and otherwise that the player
// waits.
pub fn Forecast.new(night: Night, traced: [Cell]) -> Forecast {
  var cleared = copy night.bay
  _ = cleared.lift(traced) catch _ {}

  var after = copy night
  if not after.play(:lift(traced)) { _ = after.play(:wait) }
  landings = night.bay.drifting.map(jelly => {
    Landing { jelly, lane: after.bay.piles.find_where(pile => pile.has(jelly)) }
  })

  Forecast { draws: cleared.draws(), landings, patience: after.patience }
}
