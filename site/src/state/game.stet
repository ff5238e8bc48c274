// The night that's being played. It's saved at each move, and is the same in every tab.
import storage
import time
import ../rules/night { Move, Night }
import ../rules/shift { Shift }
import ../rules/swarm { Seed, Tide }
import ./records
import ./selection
import ./sound

var first_shift = Shift(:neap, todays_seed())

// What this tab's last move led to. Playing that out again would search for each of its calls.
var last_played: (Shift, Night)? = none

live saved = storage.slot("shift", @first_shift, on.outside_change: selection.clear())
pub live shift = @saved.value

pub live night = match @last_played {
  some((played, outcome)) if played == @shift => outcome
  else => @shift.replay()
}

pub live is_over = @night.ending() is not none

// A hint that's been paid for can be seen again until the next word or wave.
live is_hint_paid = @shift.moves.last_where(move => move is not :switch_pump(_)) == :spend_hint
pub live has_hint = @is_hint_paid or @night.hints_left > 0

// Everyone who plays on the same day, by UTC, gets the same swarm.
pub fn todays_seed() -> Seed {
  today = time.date(Clock.now())
  10_000 * Int(today.year) + 100 * Int(today.month) + Int(today.day)
}

// A tab that has been asleep may have missed another's moves. What the player did there was meant
// for a night that has gone, so this then catches up in place of saving, and returns false.
fn save(next: Shift) -> Bool {
  seen = copy @shift
  @saved.change(it => {
    is_up_to_date = it == seen
    if is_up_to_date { it = next }
    is_up_to_date
  })
}

// Returns false if the tab was behind.
pub fn begin(tide: Tide, seed: Seed) -> Bool { save(Shift(tide, seed)) }

// Returns false if the rules refuse the move, or the tab was behind.
pub fn play(move: Move) -> Bool {
  var trial = copy @night
  if not trial.play(move) { return false }
  next = Shift { ..@shift, moves: @shift.moves + [move] }
  if not save(next) { return false }
  @last_played = (next, trial)
  if trial.ending() is not none { records.enter(@shift.tide, trial.score()) }
  announce(move)
  true
}

fn announce(move: Move) {
  match move {
    :lift(cells) => sound.lifted(cells.size)
    :wait => sound.wave()
    :switch_pump(lane) => sound.pump(@night.bay.is_shut[lane])
    :spend_hint => {}
  }
}

// Returns whether the hint is now paid for.
pub fn pay_for_hint() -> Bool { @is_hint_paid or play(:spend_hint) }
