// Playing from the keyboard. Letters spell a word, digits switch the pumps, and the rest are here.
import widgets/shortcuts { Command, Listener }
import ../rules/grid { Lane }
import ./clicks
import ./game
import ./selection

pub type Key = lift | other_chain | take_back | clear | let_wave_in | hint

pub const commands: List<Command<Key>> = [
  Command { id: :lift, label: "Lift the word", keys: "enter" },
  Command { id: :other_chain, label: "Spell it somewhere else", keys: "right" },
  Command { id: :take_back, label: "Take back a letter", keys: "backspace" },
  Command { id: :clear, label: "Start the word again", keys: "escape" },
  Command { id: :let_wave_in, label: "Let the wave in", keys: "down" },
  Command { id: :hint, label: "Use a hint", keys: "?" },
]

var listener = Listener()

// `is_on_button` leaves Enter to a button that has the focus.
pub fn press(event: KeyEvent, is_on_button: Bool) {
  if game.is_over { return }
  if event.ctrl or event.meta or event.alt or (is_on_button and event.key == "Enter") { return }
  if @listener.press(event, commands) is some(key) {
    // A key that's held down mustn't let in one wave after another.
    if not event.repeat or key == :take_back { run(key) }
  } else if event.key.size == 1 and not event.repeat {
    type_character(event.key.lower_ascii())
  }
}

fn type_character(character: Str) {
  if character[0] is 'a'..='z' {
    selection.type_letter(character[0])
    focus_bay()
  } else if character.to_int() is some(pump) and Lane.of(pump - 1) is some(lane) {
    selection.switch_pump(lane)
  }
}

fn run(key: Key) {
  match key {
    :lift => selection.lift_typed()
    :other_chain => selection.move_to_other_chain()
    :take_back => selection.take_back()
    :clear => selection.clear()
    :let_wave_in => selection.let_wave_in()
    :hint => selection.show_hint()
  }

  focus_bay()
}

// With the focus on the bay, Enter lifts the word, and doesn't press the last button again.
pub fn focus_bay() { Window.focus("bay") }

// Someone who works a button by its keys keeps their place, and can press it again.
pub fn focus_bay_unless_keyed(click: PointerEvent) {
  if clicks.is_by_pointer(click) { focus_bay() }
}
