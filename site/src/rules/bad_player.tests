// Plays nights badly, so that the tests meet blocked screens, lapses and a town near a blackout.
import random
import ./night { Night }
import ./sample_nights { without_calls }
import ./search { Chain }
import ./shift { Shift }
import ./swarm { Seed, Tide }

// Before each move, `check` is given the night and the words that the player has noticed, which are
// drawn at random. One night in four has no calls.
pub fn play_badly(tide: Tide, seed: Seed, words_seen: Size, check: fn(Night, [Chain])) {
  start = if seed % 4 == 0 { without_calls(tide, seed) } else { Shift(tide, seed) }
  var night = start.replay(), rng = random.new(seed)
  while night.ending() is none {
    seen = rng.sample(search.every_word(night.bay), words_seen)
    check(night, seen)
    expect night.play(match rng.below(3) {
      0 => :switch_pump(rng.below(9))
      1 if seen.first() is some(chain) => :lift(chain)
      else => :wait
    })
  }
}
