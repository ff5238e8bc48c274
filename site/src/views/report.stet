// The dialog that sums up a night.
import widgets/dialog { Dialog }
import ../rules/call { Call }
import ../rules/night { Haul, points_for_patience }
import ../rules/report { best_haul, one_that_got_away }
import ../state/game
import ../state/records
import ../state/sheets
import ./gauges { Hauls, Ledger, clock_time }

pub fn headline() -> Text {
  if game.night.ending() == :dawn { return "The lights stayed on until dawn" }
  "Blackout at {clock_time(game.night.waves_landed)}"
}

pub view Report() {
  var copy_label = "Copy result"
  live missed = one_that_got_away(game.shift)

  fn copy_result() {
    @copy_label = if await Clipboard.write(summary()) { "Copied" } else { "Couldn't copy" }
  }

  score = game.night.score()

  <Dialog aria-label="The night's report" on.close={sheets.close()}>
    <h2>{headline()}</h2>
    <p class="total">
      <strong>{score.with_commas()}</strong>
      if records.best_on(game.shift.tide) is some(best) {
        " "
        <span>
          if score >= best { "your best on this tide" } else { "your best is {best.with_commas()}" }
        </span>
      }
    </p>
    <Ledger/>
    <dl>
      if game.night.ending() == :dawn {
        <div>
          <dt>"Patience left"</dt>
          <dd>"{game.night.patience} × {points_for_patience} = {game.night.dawn_bonus()}"</dd>
        </div>
      }
      if best_haul(game.night) is some(haul) { <HaulLine label="Best word" haul={haul}/> }
      if @missed is some(haul) { <HaulLine label="The one that got away" haul={haul}/> }
    </dl>
    if not game.night.calls.is_empty() {
      <h3>{calls_answered()}</h3>
      <dl class="calls">
        for call in game.night.calls { <CallLine call={call}/> }
      </dl>
    }
    if not game.night.hauls.is_empty() {
      <details>
        <summary>{game.night.hauls.size.with_noun("word", "words")} " lifted"</summary><Hauls/>
      </details>
    }
    <footer>
      <button on.click={sheets.close()}>"See the bay"</button>
      <button on.click={await copy_result()}>{@copy_label}</button>
      <button class="primary" autofocus on.click={sheets.open(:new_night)}>"Another night"</button>
    </footer>
  </Dialog>
}

view HaulLine(label: Str, haul: Haul) {
  <div><dt>{label}</dt><dd>"{haul.word.upper_ascii()}, for {haul.points}"</dd></div>
}

view CallLine(call: Call) {
  <div class.answered={call.is_answered()}>
    <dt>{call.district.capitalized()} " " <b>{call.word.upper_ascii()}</b></dt>
    <dd>
      if call.is_answered() {
        "Answered"
      } else {
        "Unanswered " <small>"Steer with pump {call.pump + 1}"</small>
      }
    </dd>
  </div>
}

fn calls_answered() -> Text {
  calls = game.night.calls
  "{calls.count(call => call.is_answered())} of {calls.size.with_noun("call", "calls")} answered"
}

fn summary() -> Text {
  night = game.night
  var lines: List<Text> = [
    "Jellyfish at the Intake: {game.shift.tide.title}, swarm {game.shift.seed}",
    "{headline()}.",
    "{night.score().with_commas()} points, {night.bay.rescued.size} of {night.bay.arrived} rescued",
  ]

  if not night.calls.is_empty() { lines.push(calls_answered()) }
  lines.join("\n")
}
