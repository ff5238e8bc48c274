// A night as it's saved: which swarm it was, and the moves that were made. The night itself is
// always played out again from those, so nothing that's saved can break a rule.
import json { Json }
import ./night { Move, Night }
import ./swarm { Seed, Tide }

pub data Shift { tide: Tide, seed: Seed, moves: List<Move> = [] }
Shift is Json

// A move that the rules refuse is left out.
pub fn Shift.replay(self) -> Night {
  var night = Night(swarm.deal(@tide, @seed))
  for move in @moves { _ = night.play(move) }
  night
}
