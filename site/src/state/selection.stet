// The chain that the player is tracing, and what has just been said about it.
import ../rules/forecast { Forecast }
import ../rules/grid { Cell, Lane }
import ../rules/jelly { spelling }
import ../rules/night { haul_of }
import ../rules/search
import ../rules/tracing { Trace }
import ./game
import ./sound

var trace = Trace()

// Why the last thing that the player tried didn't work.
pub var complaint: Text? = none

// Whether a typed letter has been refused since this word was begun.
var is_letter_left_out = false

// A storm can end the night in the middle of a word.
pub live cells: List<Cell> = if game.is_over { [] } else { @trace.cells }
pub live jellies = @cells.filter_map(cell => game.night.bay.jelly_at(cell))
pub live letters = spelling(@jellies)

// What the chain would bring in, if it's a word.
pub live haul = if game.night.bay.flaw(@cells) is none { some(haul_of(@jellies)) } else { none }

pub live forecast = Forecast(game.night, @cells)

// Whatever happens to the piles, the chain is never left on an empty cell.
tested claim @jellies.size == @cells.size

// A complaint is about the piles as they were, and a storm changes them by itself.
task forget_complaint {
  restart on game.night.waves_landed

  @complaint = none
}

pub fn clear() {
  @trace = Trace()
  @complaint = none
  @is_letter_left_out = false
}

pub fn press(cell: Cell) {
  @is_letter_left_out = false
  change_trace((edit it) => it.press(cell))
}

pub fn press_open_water() {
  if @cells.is_empty() {
    complain("Only jellyfish that are stuck in the piles can be traced.")
  } else {
    clear()
  }
}

pub fn slide_to(cell: Cell) { change_trace((edit it) => it.slide_to(cell)) }

pub fn drop_last() {
  change_trace((edit it) => it.drop_last())
  if @cells.is_empty() { clear() }
}

fn change_trace(change: fn(edit Trace)) {
  var changed = copy @trace
  change(edit changed)
  @complaint = none
  if changed == @trace { return }
  @trace = changed
  sound.link(@cells.size)
}

fn complain(reason: Str) {
  @complaint = reason
  sound.refused()
}

// The chain grows from where it is if it can, and otherwise moves to wherever the letters fit.
pub fn type_letter(letter: Str) {
  wanted = @letters + letter
  chains = search.chains_spelling(game.night.bay, wanted)
  so_far = copy @cells
  if chains.get(chains.find_where(chain => chain.starts_with(so_far)) else 0) is some(chain) {
    choose(chain)
    return
  }

  @is_letter_left_out = true
  if so_far.is_empty() {
    complain("There's no {wanted.upper_ascii()} on the screens.")
  } else {
    complain("No chain spells {wanted.upper_ascii()}.")
  }
}

pub fn move_to_other_chain() {
  chains = search.chains_spelling(game.night.bay, @letters)
  if chains.find(@cells) is some(place) { choose(chains[(place + 1) % chains.size]) }
}

pub fn show_hint() {
  if not game.has_hint {
    complain("There are no hints left tonight.")
  } else if search.best_word(game.night.bay) is some(chain) {
    clear()
    if game.pay_for_hint() { choose(chain) }
  } else {
    complain("There's no word to find. Let the next wave in.")
  }
}

fn choose(chain: [Cell]) {
  change_trace((edit it) => it = Trace.of(chain) else panic("the search found a broken chain"))
}

pub fn lift() {
  (chain, word) = (copy @cells, @letters.upper_ascii())
  if chain.is_empty() { return }
  clear()
  match game.night.bay.flaw(chain) {
    none => _ = game.play(:lift(chain))
    some(:too_short) => complain("A word needs at least three letters.")
    some(:not_a_word) => complain("{word} isn't in the word list.")
    some(:broken_chain) => complain("Those jellyfish don't touch.")
  }
}

// Someone who types quickly may not have seen that a letter was refused. So the first Enter after
// that only tells them, and doesn't lift another word than they meant.
pub fn lift_typed() {
  if @is_letter_left_out and @haul is not none {
    complain("A letter was left out. Enter again lifts this.")
  } else {
    lift()
  }

  @is_letter_left_out = false
}

pub fn switch_pump(lane: Lane) {
  @complaint = none
  _ = game.play(:switch_pump(lane))
}

// While a word is traced, the forecast is for lifting it. So the first press only lets it go, and
// the player sees what waiting will do before it's done.
pub fn let_wave_in() {
  word = @haul.map(haul => haul.word.upper_ascii())
  clear()
  match word {
    some(dropped) => complain("The outlines were for {dropped}. Press again to let the wave in.")
    none => _ = game.play(:wait)
  }
}
