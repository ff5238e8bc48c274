// The strip below the picture: the word so far, and the buttons that move the night on.
import icons { Icon }
import ../rules/districts
import ../rules/night { dark_districts }
import ../state/game
import ../state/keys
import ../state/selection
import ../state/sheets
import ./report

// The first few waves each teach one thing.
const lessons: List<Text> = [
  "Drag through touching jellyfish to spell a word.",
  "Gaps draw the swarm. Outlines show where it will land.",
  "To steer a letter, tap a pump to shut it for one wave.",
  "Five letters or more win back the town's patience.",
]

pub view WordBar() {
  if game.is_over { <Aftermath/> } else { <Controls/> }
}

view Aftermath() {
  <div class="word-bar">
    <button on.click={sheets.open(:report)}><Icon name={icons.clipboard_list}/>"Report"</button>
    <div class="readout" role="status"><p>"{report.headline()}."</p></div>
    <button class="primary" on.click={sheets.open(:new_night)}>
      <Icon name={icons.moon_star}/>"Play again"
    </button>
  </div>
}

view Controls() {
  <div class="word-bar">
    <button
      aria-label="Hint, {game.night.hints_left} left"
      disabled={not game.has_hint}
      on.click={
        selection.show_hint()
        keys.focus_bay()
      }
    >
      <Icon name={icons.lightbulb}/>
      "Hint {game.night.hints_left}"
    </button>
    <button
      on.click={
        selection.let_wave_in()
        if event.click_count > 0 { keys.focus_bay() }
      }
    >
      <Icon name={icons.waves}/>"Let it in"
    </button>
    <div class="readout" role="status">
      if not selection.cells.is_empty() {
        <Word/>
        if selection.complaint is some(complaint) { <p class="tip complaint">{complaint}</p> }
      } else if selection.complaint is some(complaint) {
        <p class="complaint">{complaint}</p>
      } else {
        <p>{news()}</p>
        if lessons.get(game.night.waves_landed) is some(lesson)
            and dark_districts(game.night.bay) == 0 {
          <p class.tip={not news().is_empty()}>{lesson}</p>
        }
      }
    </div>
    <button class="primary lift" disabled={selection.haul is none} on.click={selection.lift()}>
      <Icon name={icons.arrow_up_from_line}/>
      "Lift"
    </button>
  </div>
}

view Word() {
  <p class="word" class.is-word={selection.haul is not none}>
    <strong>{selection.letters.upper_ascii()}</strong>
    if selection.haul is some(haul) {
      " " <span class.golden={haul.is_golden}>"+{haul.points}"</span>
    }
  </p>
}

fn news() -> Text {
  bay = game.night.bay
  dark = dark_districts(bay)
  if bay.draws().find(0) is some(lane) {
    where_dark = if dark == 1 { districts.lit_by(lane).title } else { "{dark} districts" }
    return "The lights are out in {where_dark}, which costs {dark} patience a wave."
  }

  match game.night.hauls.last() {
    some(haul) => "{haul.word.upper_ascii()} lifted for {haul.points}."
    none if game.night.waves_landed >= lessons.size => lessons[0]
    none => ""
  }
}
