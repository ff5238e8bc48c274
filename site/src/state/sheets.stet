// Which dialog is open, if any.
import ./game

pub type Sheet = help | new_night | report

pub var shown: Sheet? = none

pub fn open(sheet: Sheet) { @shown = sheet }

pub fn close() { @shown = none }

// The pause lets the last wave land, and the lights go out or the sun come up.
task report_on_the_night {
  restart on game.is_over

  if game.is_over {
    await sleep(2400ms)
    if @shown is none { open(:report) }
  } else if @shown == :report {
    close()
  }
}
