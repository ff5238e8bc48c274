// What's said about a night once it's over.
import ./night { Haul, Night, haul_of }
import ./search
import ./shift { Shift }

pub fn best_haul(night: Night) -> Haul? { night.hauls.max_by(haul => haul.points) }

// The best word that was ever on the screens and never lifted, if it beats all those that were.
pub fn one_that_got_away(shift: Shift) -> Haul? {
  var night = Shift { ..shift, moves: [] }.replay()
  var chances = List<Haul>()
  for move in shift.moves {
    if move is :lift(_) | :wait and search.best_word(night.bay) is some(chain) {
      chances.push(haul_of(night.bay.jellies_at(chain)))
    }

    _ = night.play(move)
  }

  missed = chances.filter(chance => not night.hauls.any(haul => haul.word == chance.word))
  best = try missed.max_by(chance => chance.points)
  if best.points > (best_haul(night)?.points else 0) { best } else { none }
}
