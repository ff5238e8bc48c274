// The night that's being played. It's saved at each move, and is the same in every tab.
import storage
import time
import ../rules/night { Move }
import ../rules/shift { Shift }
import ../rules/swarm { Seed, Tide }
import ./records
import ./selection
import ./sound

var first_shift = Shift { tide: :neap, seed: todays_seed() }

live saved = storage.slot("shift", @first_shift, on.outside_change: selection.clear())
pub live shift = @saved.value
pub live night = @shift.replay()
pub live is_over = @night.ending() is not none

// A hint that's been paid for can be seen again until the piles change.
live is_hint_paid = @shift.moves.last_where(move => move is not :switch_pump(_)) == :spend_hint
pub live has_hint = @is_hint_paid or @night.hints_left > 0

// Everyone who plays on the same day, by UTC, gets the same swarm.
pub fn todays_seed() -> Seed {
  today = time.date(Clock.now())
  10_000 * Int(today.year) + 100 * Int(today.month) + Int(today.day)
}

pub fn begin(tide: Tide, seed: Seed) { @saved.set(Shift { tide, seed }) }

// Returns false if the rules refuse the move.
pub fn play(move: Move) -> Bool {
  var trial = copy @night
  if not trial.play(move) { return false }
  @saved.set(Shift { ..@shift, moves: @shift.moves + [move] })
  if trial.ending() is not none { records.enter(@shift.tide, trial.score()) }
  announce(move)
  true
}

fn announce(move: Move) {
  match move {
    :lift(cells) => sound.lifted(cells.size)
    :wait => sound.wave()
    :switch_pump(lane) => sound.pump(@night.bay.is_shut[lane])
    :spend_hint => {}
  }
}

pub fn pay_for_hint() {
  if not @is_hint_paid { _ = play(:spend_hint) }
}
