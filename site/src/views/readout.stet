// The line that shows the word so far, or else says what has happened and what to try next.
import ../rules/districts
import ../rules/night { dark_districts }
import ../state/game
import ../state/selection
import ./report

// The first few waves each teach one thing.
const lessons: List<Text> = [
  "Drag through touching jellyfish to spell a word.",
  "Gaps draw the swarm. Outlines show where it will land.",
  "To steer a letter, tap a pump to shut it for one wave.",
  "Five letters or more win back the town's patience.",
]

pub view Readout() {
  <div class="readout" role="status">
    if game.is_over {
      <p>"{report.headline()}."</p>
    } else if not selection.cells.is_empty() {
      <Word/>
      if selection.complaint is some(complaint) { <p class="tip complaint">{complaint}</p> }
    } else if selection.complaint is some(complaint) {
      <p class="complaint">{complaint}</p>
    } else if power_cut() is some(warning) {
      <p class="power-cut">{warning}</p>
    } else {
      <News/>
    }
  </div>
}

view Word() {
  <p class="word" class.is-word={selection.haul is not none}>
    <strong>{selection.letters.upper_ascii()}</strong>
    if selection.haul is some(haul) {
      " " <span class.golden={haul.is_golden}>"+{haul.points}"</span>
    }
  </p>
}

view News() {
  lesson = lessons.get(game.night.waves_landed)

  if game.night.hauls.last() is some(haul) {
    <p>"{haul.word.upper_ascii()} lifted for {haul.points}."</p>
    if lesson is some(tip) { <p class="tip">{tip}</p> }
  } else if game.shift.tide == :storm and game.night.waves_landed == 0 {
    <p>"Take your time. The storm breaks with your first word."</p>
  } else {
    <p>{lesson else lessons[0]}</p>
  }
}

fn power_cut() -> Text? {
  lane = try game.night.bay.draws().find(0)
  dark = dark_districts(game.night.bay)
  place = if dark == 1 { districts.lit_by(lane).title } else { "{dark} districts" }
  "The lights are out in {place}, which costs {dark} patience a wave."
}
