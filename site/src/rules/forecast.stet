// What the next move will do. This plays the move on a copy of the night, so it can't disagree with
// the rules.
import ./bay { without }
import ./grid { Cell, Lane, lane_count }
import ./jelly { Jelly }
import ./night { Night, Patience, played }
import ./wave

// The lane is none for a jellyfish that stays adrift, since no screen draws or no wave comes in.
pub data Landing { jelly: Jelly, lane: Lane? }

// The landings are in the order in which they'll happen.
pub data Forecast {
  draws: List<Size>,
  landings: List<Landing>,
  patience: Patience,
  is_answer: Bool,
}

// Supposes that the traced cells are lifted, if they're a word, and otherwise that the player
// waits.
pub fn Forecast.new(night: Night, traced: [Cell]) -> Forecast {
  claim never panics
  claim terminates

  spec is_word = night.bay.can_lift(traced)
  spec outcome = played(night, if is_word { :lift(traced) } else { :wait })

  // Every drifting jellyfish is shown, with the pile that the move then puts it in. One that's
  // shown with none is still drifting afterward.
  claim result.landings.map(landing => landing.jelly) == night.bay.drifting
  claim every landing in result.landings {
    match landing.lane {
      some(lane) => outcome.bay.piles[lane].has(landing.jelly)
      none => outcome.bay.drifting.has(landing.jelly)
    }
  }

  claim result.patience == outcome.patience

  // An answer is known for one, and shows no outlines.
  claim result.is_answer
    == (night.ending() is none and is_word and night.is_answered_by(:lift(traced)))
  claim if result.is_answer { result.landings.all(landing => landing.lane is none) }

  // The current is the one that the wave's first jellyfish will meet.
  spec lifted = if is_word { night.bay.jellies_at(traced) } else { [] }
  claim result.draws
    == wave.pulls(night.bay.piles.map(pile => without(pile, lifted)), night.bay.is_shut)

  var cleared = copy night.bay
  _ = cleared.lift(traced) catch _ {}
  prove cleared.piles == night.bay.piles.map(pile => without(pile, lifted))

  var after = night.rehearsal()
  is_lifted = after.play(:lift(traced))
  if not is_lifted { _ = after.play(:wait) }
  is_answer = is_lifted and after.waves_landed == night.waves_landed
  proof bay.drifting_is_not_stuck(after.bay)
  landings = night.bay.drifting.map(jelly => {
    Landing { jelly, lane: after.bay.piles.find_where(pile => pile.has(jelly)) }
  })

  Forecast { draws: cleared.draws(), landings, patience: after.patience, is_answer }
}
