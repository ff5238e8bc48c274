// The nights that tests begin from. `Shift(tide, seed)` is a new night, which has calls.
import ./night { Move }
import ./search
import ./shift { Shift }
import ./swarm { Seed, Tide }

// A night as it was saved before there were calls. Every word in it lets a wave in.
pub fn without_calls(tide: Tide, seed: Seed) -> Shift { Shift { tide, seed, has_calls: false } }

// Plays on by a script. A digit switches that pump, a dot waits, and a word is lifted.
pub fn after(start: Shift, script: Str) -> Shift {
  var shift = copy start, night = start.replay()
  for step in script.words() {
    move = if step == "." {
      Move.wait
    } else if step.to_int() is some(pump) {
      Move.switch_pump(pump - 1)
    } else {
      Move.lift(search.chains_spelling(night.bay, step).first() else panic("there's no {step}"))
    }

    expect night.play(move)
    shift.moves.push(move)
  }

  shift
}

// The Fish Market has just called for GROUND, which pump 2 brings, and then the script is played.
pub fn ground_called(script: Str = "") -> Shift {
  after(Shift(:neap, 20270301), "face insides leaned moths {script}")
}

// The same in a storm, for SISALS and pump 8.
pub fn sisals_called(script: Str = "") -> Shift { after(Shift(:storm, 5), ". . . . {script}") }
