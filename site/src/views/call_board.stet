// The town's call, or how it has just ended. This is apart from the readout, so that neither a
// traced word nor a power cut can hide it.
import ../rules/advice
import ../rules/call { Call, answer_bonus, lapse_cost }
import ../state/game

pub view CallBoard() {
  <div class="call-board">
    <div role="status">
      if game.night.call_on_show() is some(call) { <Notice call={call}/> }
    </div>
    if game.night.call_on_show() is none {
      <p class="quiet">"The town isn't calling for a word."</p>
    }
  </div>
}

view Notice(call: Call) {
  caller = call.district.capitalized()
  word = call.word.upper_ascii()
  waves_left = call.waves_left(game.night.waves_landed)
  is_urgent = call.is_on_last_wave(game.night.waves_landed)

  match call.fate {
    :open => <div class="notice" class.urgent={is_urgent}>
      <p>"{caller} calls for " <strong>{word}</strong> " " <b>"+{answer_bonus}"</b></p>
      <p class="detail">
        <span class="deadline">
          "Lapses in {waves_left.with_noun("wave", "waves")}{if is_urgent { "!" } else { "." }}"
        </span>
        if advice.suggests_steering(game.night) {
          " Shutting a pump can steer the missing letters in."
        }
      </p>
    </div>
    :answered(_) => <div class="notice answered">
      <p>"{caller} has its " <strong>{word}</strong> " " <b>"+{answer_bonus}"</b></p>
      <p class="detail">"The call is answered, and no wave came in."</p>
    </div>
    :lapsed => <div class="notice lapsed">
      <p>"{caller} gave up on " <strong>{word}</strong></p>
      <p class="detail">"The call has lapsed, which cost {lapse_cost} patience."</p>
    </div>
  }
}
