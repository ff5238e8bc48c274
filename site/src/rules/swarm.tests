import ./judging
import ./night { Night }

test "waves grow evenly through the night" {
  expect deal(:neap, 1).waves.map(wave => wave.size)
    == [3].repeat(8) + [4].repeat(8) + [5].repeat(8)
  sizes = deal(:spring, 1).waves.map(wave => wave.size)
  expect sizes == [4].repeat(6) + [5].repeat(6) + [6].repeat(6) + [7].repeat(6)
}

test "a seed always deals the same swarm, and the next seed another" (tide: Tide) {
  expect deal(tide, 41) == deal(tide, 41) and deal(tide, 41) != deal(tide, 42)
}

test "no four waves in a row come without a vowel" (tide: Tide, seed: Seed) {
  waves = deal(tide, seed).waves
  for first in 0..=wave_count - 4 {
    expect waves[first..first + 4].flatten().any(drifter => "aeiou".has(drifter.letter))
  }
}

test "the whole opening lands, and leaves a word to begin with" (tide: Tide, seed: Seed) {
  night = Night(deal(tide, seed))
  expect night.bay.stuck() == tide.opening and night.bay.drifting.size == tide.first_wave
  expect judging.best_word(night) is not none
}

test "each jellyfish of a wave comes in on its own stretch of the bay" (tide: Tide, seed: Seed) {
  for wave in deal(tide, seed).waves {
    stretches = wave.map(drifter => drifter.offset * wave.size / bay_width)
    expect stretches.sorted() == List.filled_by(wave.size, i => i)
  }
}
