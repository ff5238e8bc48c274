// A night as it's saved: which swarm it was, and the moves that were made. The night itself is
// always played out again from those, so nothing that's saved can break a rule.
import json { Json }
import ./night { Move, Night }
import ./swarm { Seed, Tide }

// A night that was saved before there were calls doesn't mention them, and goes on without.
pub data Shift { tide: Tide, seed: Seed, moves: List<Move> = [], has_calls: Bool = false }
Shift is Json

pub fn Shift.new(tide: Tide, seed: Seed) -> Shift { Shift { tide, seed, has_calls: true } }

// A move that the rules refuse is left out.
pub fn Shift.replay(self) -> Night {
  var night = Night(swarm.deal(@tide, @seed), has_calls: @has_calls)
  for move in @moves { _ = night.play(move) }
  night
}
