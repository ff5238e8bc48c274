// The chain that the player is tracing, and what has just been said about it.
import ../rules/forecast { Forecast }
import ../rules/grid { Cell, Lane }
import ../rules/jelly { spelling }
import ../rules/night { haul_of }
import ../rules/tracing { Trace }
import ./game

var trace = Trace()

// Why the last thing that the player tried didn't work.
pub var complaint: Text? = none

pub live cells = @trace.cells
pub live jellies = @cells.filter_map(cell => game.night.bay.jelly_at(cell))
pub live letters = spelling(@jellies)

// What the chain would bring in, if it's a word.
pub live haul = if game.night.bay.flaw(@cells) is none { some(haul_of(@jellies)) } else { none }

pub live forecast = Forecast(game.night, @cells)

pub fn clear() {
  @trace = Trace()
  @complaint = none
}

pub fn press(cell: Cell) {
  @trace.press(cell)
  @complaint = none
}

pub fn slide_to(cell: Cell) { @trace.slide_to(cell) }

pub fn drop_last() {
  @trace.drop_last()
  @complaint = none
}

pub fn lift() {
  if @cells.is_empty() { return }
  objection = match game.night.bay.flaw(@cells) {
    some(:too_short) => some("A word needs at least three letters.")
    some(:not_a_word) => some("{@letters.upper_ascii()} isn't in the word list.")
    some(:broken_chain) => some("Those jellyfish don't touch.")
    none => none
  }

  if objection is none { _ = game.play(:lift(@cells)) }
  clear()
  @complaint = objection
}

pub fn switch_pump(lane: Lane) {
  @complaint = none
  _ = game.play(:switch_pump(lane))
}

pub fn let_wave_in() {
  clear()
  _ = game.play(:wait)
}
