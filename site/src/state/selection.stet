// The chain that the player is tracing, and what has just been said about it.
import ../rules/forecast { Forecast }
import ../rules/grid { Cell, Lane }
import ../rules/jelly { Letter, spelling }
import ../rules/judging
import ../rules/tracing { Trace }
import ./game
import ./sound

var trace = Trace()

// Why the last thing that the player tried didn't work.
pub var complaint: Text? = none

// A storm can end the night in the middle of a word.
pub live cells: List<Cell> = if game.is_over { [] } else { @trace.cells }
pub live jellies = @cells.filter_map(cell => game.night.bay.jelly_at(cell))
pub live letters = spelling(@jellies)
pub live is_hint = @trace.is_hint

// What the chain would bring in, if it's a word.
pub live haul = if game.night.bay.flaw(@cells) is none {
  some(game.night.haul_for(@jellies))
} else {
  none
}

pub live forecast = Forecast(game.night, @cells)

// Whatever happens to the piles, the chain is never left on an empty cell.
tested claim @jellies.size == @cells.size

// A complaint is about the piles as they were, and a storm changes them by itself.
task forget_complaint {
  restart on game.night.waves_landed

  @complaint = none
}

pub fn clear() {
  @trace = Trace()
  @complaint = none
}

pub fn press(cell: Cell) { change_trace((edit it) => it.press(cell)) }

pub fn press_open_water() {
  if @cells.is_empty() {
    complain("Only jellyfish that are stuck in the piles can be traced.")
  } else {
    clear()
  }
}

pub fn slide_to(cell: Cell) { change_trace((edit it) => it.slide_to(cell)) }

pub fn drop_last() { change_trace((edit it) => it.drop_last()) }

pub fn take_back() { change_trace((edit it) => it.take_back(game.night)) }

fn change_trace(change: fn(edit Trace)) {
  var changed = copy @trace
  change(edit changed)
  @complaint = none
  if changed.cells != @trace.cells { sound.link(changed.cells.size) }
  @trace = changed
}

fn complain(reason: Str) {
  @complaint = reason
  sound.refused()
}

pub fn type_letter(letter: Letter) {
  (so_far, wanted) = (copy @cells, "{@letters}{Char(letter)}".upper_ascii())
  change_trace((edit it) => it.type_letter(game.night, letter))
  if @cells != so_far { return }

  if so_far.is_empty() {
    complain("There's no {wanted} on the screens.")
  } else {
    complain("No chain spells {wanted}.")
  }
}

pub fn move_to_other_chain() {
  change_trace((edit it) => it.move_to_other_chain(game.night.bay))
}

pub fn show_hint() {
  if not game.has_hint {
    complain("There are no hints left tonight.")
  } else if judging.best_word(game.night) is some(chain) {
    clear()
    if game.pay_for_hint() { trace_hint(chain) }
  } else {
    complain("There's no word to find. Let the next wave in.")
  }
}

fn trace_hint(chain: [Cell]) {
  hint = Trace.of(chain, is_hint: true) else panic("the search found a broken chain")
  change_trace((edit it) => it = hint)
}

pub fn lift() {
  (chain, word) = (copy @cells, @letters.upper_ascii())
  if chain.is_empty() { return }
  clear()
  match game.night.bay.flaw(chain) {
    none => _ = game.play(:lift(chain))
    some(:too_short) => complain("A word needs at least three letters.")
    some(:not_a_word) => complain("{word} isn't in the word list.")
    some(:broken_chain) => complain("Those jellyfish don't touch.")
  }
}

// Someone who types quickly may not have seen that a letter was refused. So the first Enter after
// that only tells them, and doesn't lift another word than they meant.
pub fn lift_typed() {
  if @trace.has_unseen_slip() and @haul is not none {
    complain("A letter was left out. Enter again lifts this.")
  } else {
    lift()
  }

  @trace.point_out_slips()
}

pub fn switch_pump(lane: Lane) {
  @complaint = none
  _ = game.play(:switch_pump(lane))
}

// While a word is traced, the forecast is for lifting it. So the first press only lets it go, and
// the player sees what waiting will do before it's done.
pub fn let_wave_in() {
  word = @haul.map(haul => haul.word.upper_ascii())
  shown = if @forecast.is_answer { "The gauge was" } else { "The outlines were" }
  clear()
  match word {
    some(dropped) => complain("{shown} for {dropped}. Press again to let the wave in.")
    none => _ = game.play(:wait)
  }
}
