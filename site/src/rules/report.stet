// What's said about a night once it's over.
import ./night { Haul, Move, Night }
import ./search
import ./shift { Shift }

pub fn best_haul(night: Night) -> Haul? {
  claim (result is none) == night.hauls.is_empty()
  claim if result is some(best) {
    night.hauls.has(best) and every haul in night.hauls { haul.points <= best.points }
  }

  night.hauls.max_by(haul => haul.points)
}

// The best word that was ever on the screens and never lifted, if it beats all those that were.
pub fn one_that_got_away(shift: Shift) -> Haul? {
  best_missed(Shift { ..shift, moves: [] }.replay(), shift.moves)
}

fn best_missed(take night: Night, moves: [Move]) -> Haul? {
  var chances = List<Haul>()
  for move in moves {
    // A wave's best word isn't enough, since it may turn out to be one that's lifted elsewhere.
    if move is :lift(_) | :wait {
      chances.extend(
        search.every_word(night.bay).map(chain => night.haul_for(night.bay.jellies_at(chain)))
      )
    }

    _ = night.play(move)
  }

  missed = chances.filter(chance => not night.hauls.any(haul => haul.word == chance.word))
  best = try missed.max_by(chance => chance.points)
  if best.points > (best_haul(night)?.points else 0) { best } else { none }
}
