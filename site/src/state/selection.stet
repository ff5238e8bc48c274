// The chain that the player is tracing, and what has just been said about it.
import ../rules/forecast { Forecast }
import ../rules/grid { Cell, Lane }
import ../rules/jelly { spelling }
import ../rules/night { haul_of }
import ../rules/search
import ../rules/tracing { Trace }
import ./game

var trace = Trace()

// Why the last thing that the player tried didn't work.
pub var complaint: Text? = none

pub live cells = @trace.cells
pub live jellies = @cells.filter_map(cell => game.night.bay.jelly_at(cell))
pub live letters = spelling(@jellies)

// What the chain would bring in, if it's a word.
pub live haul = if game.night.bay.flaw(@cells) is none { some(haul_of(@jellies)) } else { none }

pub live forecast = Forecast(game.night, @cells)

pub fn clear() {
  @trace = Trace()
  @complaint = none
}

pub fn press(cell: Cell) {
  @trace.press(cell)
  @complaint = none
}

pub fn slide_to(cell: Cell) { @trace.slide_to(cell) }

pub fn drop_last() {
  @trace.drop_last()
  @complaint = none
}

// The chain grows from where it is if it can, and otherwise moves to wherever the letters fit.
pub fn type_letter(letter: Str) {
  wanted = @letters + letter
  chains = search.chains_spelling(game.night.bay, wanted)
  so_far = copy @cells
  if (chains.first_where(chain => chain.starts_with(so_far)) else chains.first()) is some(chain) {
    choose(chain)
  } else if so_far.is_empty() {
    @complaint = "There's no {wanted.upper_ascii()} on the screens."
  } else {
    @complaint = "No chain spells {wanted.upper_ascii()}."
  }
}

pub fn move_to_other_chain() {
  chains = search.chains_spelling(game.night.bay, @letters)
  if chains.find(@cells) is some(place) { choose(chains[(place + 1) % chains.size]) }
}

pub fn show_hint() {
  if not game.has_hint {
    @complaint = "There are no hints left tonight."
  } else if search.best_word(game.night.bay) is some(chain) {
    game.pay_for_hint()
    choose(chain)
  } else {
    @complaint = "There's no word to find. Let the next wave in."
  }
}

fn choose(chain: [Cell]) {
  @trace = Trace.of(chain) else panic("the search found a broken chain")
  @complaint = none
}

pub fn lift() {
  if @cells.is_empty() { return }
  objection = match game.night.bay.flaw(@cells) {
    some(:too_short) => some("A word needs at least three letters.")
    some(:not_a_word) => some("{@letters.upper_ascii()} isn't in the word list.")
    some(:broken_chain) => some("Those jellyfish don't touch.")
    none => none
  }

  if objection is none { _ = game.play(:lift(@cells)) }
  clear()
  @complaint = objection
}

pub fn switch_pump(lane: Lane) {
  @complaint = none
  _ = game.play(:switch_pump(lane))
}

pub fn let_wave_in() {
  clear()
  _ = game.play(:wait)
}
