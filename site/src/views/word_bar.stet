// The strip below the picture: the word so far, and the buttons that move the night on.
import icons { Icon }
import ../state/clicks { ClickFilter }
import ../state/game
import ../state/keys
import ../state/selection
import ../state/sheets
import ../state/storm
import ./readout { Readout }

pub view WordBar() {
  if game.is_over { <Aftermath/> } else { <Controls/> }
}

// If a double click's first half ends the night, its second lands here. Stet drops that click, and
// this keeps it from taking the focus or selecting the headline.
view Aftermath() {
  <div class="word-bar" on.mousedown={if event.click_count > 1 { event.prevent_default() }}>
    <button on.click={sheets.open(:report)}><Icon name={icons.clipboard_list}/>"Report"</button>
    <Readout/>
    <button class="primary" on.click={sheets.open(:new_night)}>
      <Icon name={icons.moon_star}/>"Play again"
    </button>
  </div>
}

view Controls() {
  <div class="word-bar">
    if storm.countdown is some(countdown) {
      <div class="fuse" style.width="{100.0 * countdown.fraction}%"></div>
    }
    <button
      aria-label="Hint, {game.night.hints_left} left"
      disabled={not game.has_hint}
      on.click={
        selection.show_hint()
        keys.focus_bay()
      }
    >
      <Icon name={icons.lightbulb}/>
      "Hint ×{game.night.hints_left}"
    </button>
    <WaitButton/>
    <Readout/>
    <button class="primary lift" disabled={selection.haul is none} on.click={selection.lift()}>
      <Icon name={icons.arrow_up_from_line}/>
      "Lift"
    </button>
  </div>
}

view WaitButton() {
  var filter = ClickFilter()

  <button
    class="wait"
    aria-label="Let it in"
    on.click={
      keys.focus_bay_unless_keyed(event)
      if @filter.admit(event) { selection.let_wave_in() }
    }
  >
    <Icon name={icons.waves}/>
    if storm.countdown is some(countdown) {
      <span class="seconds">"{countdown.seconds} s"</span>
    } else {
      "Let it in"
    }
  </button>
}
