// Plays nights at random, and checks each move against a plain model of the rules for calls.
import random { Rng }
import ./forecast { Forecast }
import ./jelly { spelling }
import ./night { Move, Night }
import ./search
import ./steering { plain_wish }
import ./swarm { Seed, Tide }

const callers: List<Text> = [
  "the Fish Market", "the Lighthouse", "Mill Lane", "the Hospital", "the Funfair",
]

// This player often steers for a call, and sometimes passes up its answer.
fn choose_move(night: Night, edit rng: Rng) -> Move {
  if night.open_call() is some(call) and rng.below(3) > 0 {
    if rng.sample(search.chains_spelling(night.bay, call.word), 1).first() is some(chain) {
      return :lift(chain)
    }

    if night.waves_landed == call.after_wave {
      return if night.bay.is_shut[call.pump] { :wait } else { :switch_pump(call.pump) }
    }
  }

  if rng.below(8) == 0 { return :switch_pump(rng.below(9)) }
  seen = rng.sample(search.every_word(night.bay), 12)
  if seen.max_by(chain => chain.size) is some(chain) { :lift(chain) } else { :wait }
}

// The word that the town is waiting for, and how many more waves it will wait.
data Wanted { word: Text, waves: Int }

data Tally { answers: Int = 0, golden_answers: Int = 0, lapses: Int = 0, last_calls: Int = 0 }

fn check_night(tide: Tide, seed: Seed, edit tally: Tally) {
  var night = Night(swarm.deal(tide, seed)), rng = random.new(seed), wanted: Wanted? = none
  while night.ending() is none {
    move = choose_move(night, edit rng)
    before = copy night
    expect night.play(move)
    if move is :switch_pump(_) { continue }

    chain: search.Chain = if move is :lift(cells) { cells } else { [] }
    jellies = before.bay.jellies_at(chain)
    is_golden = jellies.any(jelly => jelly.is_golden)
    var points = chain.size * (chain.size - 2) * if is_golden { 20 } else { 10 }
    var patience = before.patience + max(chain.size - 4, 0)
    if wanted?.word == spelling(jellies) {
      (points, wanted) = (points + 500, none)
      tally.answers += 1
      if is_golden { tally.golden_answers += 1 }
      expect (night.waves_landed, night.bay.drifting, night.bay.is_shut)
        == (before.waves_landed, before.bay.drifting, before.bay.is_shut)
    } else {
      expect night.waves_landed == before.waves_landed + 1
      for lane, pile in before.bay.piles {
        is_blocked = pile.size == 6 and not chain.any(cell => cell.lane == lane)
        if is_blocked or before.bay.is_shut[lane] { patience -= 1 }
      }

      wanted = wanted.map(it => Wanted { ..it, waves: it.waves - 1 })
      if wanted?.waves == 0 {
        (patience, wanted) = (patience - 2, none)
        tally.lapses += 1
      }

      if night.waves_landed is 4 | 8 | 12 | 16 | 20 and plain_wish(night) is some(wish) {
        wanted = Wanted { word: wish.word, waves: 3 }
        if night.waves_landed == 20 { tally.last_calls += 1 }
        expect night.open_call()?.pump == wish.pump
        expect night.open_call()?.district.title == callers[night.waves_landed / 4 - 1]
      }
    }

    expect night.open_call()?.word == wanted?.word
    expect night.patience == patience.clamp(0, 12)
    expect night.score() - night.dawn_bonus() == before.score() + points

    forecast = Forecast(before, chain)
    expect forecast.patience == night.patience
    for landing in forecast.landings {
      expect landing.lane == night.bay.piles.find_where(pile => pile.has(landing.jelly))
    }
  }
}

test "calls are made, paid for and lapse as the rules say, all night" {
  set_time_limit(2m)
  var tally = Tally {}
  for tide in Tide.all {
    for seed in 0..15 { check_night(tide, seed, edit tally) }
  }

  // The nights have to reach what they're meant to check.
  expect tally.answers > 20
    and tally.golden_answers > 2
    and tally.lapses > 20
    and tally.last_calls > 5
}
