// In a storm, a wave comes by itself if the player takes too long.
import ./game
import ./gesture
import ./selection
import ./sheets

// How long the wave that's in the bay has been waiting.
var waited_ms = 0.0

// The clock doesn't start until the first wave has been let in.
live interval = if game.night.waves_landed > 0 and not game.is_over {
  game.shift.tide.interval
} else {
  none
}

pub data Countdown { seconds: Int, fraction: F64 }

pub live countdown = @interval.map(interval => {
  left_ms = max(F64(interval.ms()) - @waited_ms, 0.0)
  Countdown {
    seconds: (left_ms / 1000.0).ceil().to_int_clamped(0, 999),
    fraction: left_ms / F64(interval.ms()),
  }
})

// An answer winds it too, though no wave lands.
task wind_the_clock {
  restart on game.night.waves_landed, game.night.hauls.size

  @waited_ms = 0.0
}

// A dialog stops the clock. So does a hidden tab, since it gets no frames and the gap is limited.
task count_down {
  run while @interval is not none and sheets.shown is none

  var last_frame = await Window.next_frame()
  loop {
    now = await Window.next_frame()
    @waited_ms += min(now - last_frame, 600.0)
    last_frame = now
    if @countdown?.seconds == 0 { run_out() }
  }
}

// Makes the move that the outlines and the patience gauge are showing.
fn run_out() {
  // A tab that was behind only catches up, and the player then needs time to see what has changed.
  @waited_ms = 0.0

  if selection.haul is none {
    // A wave only adds to the tops of the piles, so a chain that's being traced can stay.
    _ = game.play(:wait)
  } else {
    gesture.forget()
    selection.lift()
  }
}
