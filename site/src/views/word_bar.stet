// The strip below the picture: the word so far, and the buttons that move the night on.
import icons { Icon }
import ../state/game
import ../state/selection

pub view WordBar() {
  <div class="word-bar">
    <div class="readout" role="status">
      if selection.cells.is_empty() {
        <p class.complaint={selection.complaint is not none}>{selection.complaint else advice()}</p>
      } else {
        <Word/>
      }
    </div>
    <button class="wait" on.click={selection.let_wave_in()}>
      <Icon name={icons.waves}/>"Let it in"
    </button>
    <button class="primary lift" disabled={selection.haul is none} on.click={selection.lift()}>
      <Icon name={icons.arrow_up_from_line}/>"Lift"
    </button>
  </div>
}

view Word() {
  <p class="word" class.is-word={selection.haul is not none}>
    <strong>{selection.letters.upper_ascii()}</strong>
    if selection.haul is some(haul) {
      " " <span class.golden={haul.is_golden}>"+{haul.points}"</span>
    }
  </p>
}

fn advice() -> Text {
  match game.night.hauls.last() {
    some(haul) => "{haul.word.upper_ascii()} lifted for {haul.points}."
    none => "Drag through touching jellyfish to spell a word."
  }
}
