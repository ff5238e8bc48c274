// Plays whole nights, to check the rules together and that each tide is as hard as it should be.
import random
import ./night { Night }
import ./search
import ./swarm { Seed, Tide }

// Plays as someone would who sees only a few of the words, and takes the longest of those.
fn play_night(tide: Tide, seed: Seed, words_seen: Size) -> Night {
  var night = Night(swarm.deal(tide, seed)), rng = random.new(seed)
  while night.ending() is none {
    seen = rng.sample(search.every_word(night.bay), words_seen)
    expect night.play(
      if seen.max_by(chain => chain.size) is some(chain) { :lift(chain) } else { :wait }
    )
  }

  night
}

fn dawns_in_ten(tide: Tide, words_seen: Size) -> Int {
  List
    .filled_by(10, seed => play_night(tide, seed, words_seen))
    .count(night => night.ending() == :dawn)
}

test "someone who lifts nothing always causes a blackout" {
  expect dawns_in_ten(each(Tide.neap, Tide.spring), words_seen: 0) == 0
}

test "a neap tide forgives short words, and a spring tide needs long ones" {
  expect dawns_in_ten(:neap, words_seen: 2) >= 9
  expect dawns_in_ten(:spring, words_seen: 2) <= 2
  expect dawns_in_ten(:spring, words_seen: 20) >= 8
}

test "every jellyfish that was dealt has been counted by dawn" {
  night = play_night(:neap, 3, words_seen: 5)
  expect night.ending() == :dawn and night.bay.arrived == 36 + 8 * (3 + 4 + 5)
  expect night.bay.rescued.size == night.hauls.sum(haul => haul.word.size)
}
