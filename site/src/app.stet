import browser
import widgets/tooltips { Tooltips }
import ./state/game
import ./state/keys
import ./state/sheets
import ./views/call_board { CallBoard }
import ./views/gauges { Hauls, Ledger, NightGauge, PatienceGauge, ScoreGauge }
import ./views/help { Help }
import ./views/new_night { NewNight }
import ./views/report { Report }
import ./views/stage { Stage }
import ./views/tools { Tools }
import ./views/word_bar { WordBar }

fn is_on_button() -> Bool { document.active_element?.tag_name == "BUTTON" }

view Page() {
  <main class="game dark" on.keydown={keys.press(event, is_on_button())}>
    <div class="dashboard">
      <div class="quay left">
        <h1>"Jellyfish " <span>"at the Intake"</span></h1>
        <NightGauge/>
        <PatienceGauge/>
        <Tools/>
      </div>
      <div class="quay right">
        <ScoreGauge/>
        <Ledger/>
        if game.shift.has_calls { <CallBoard/> }
        <Hauls/>
      </div>
    </div>
    <Stage/>
    <WordBar/>
    match sheets.shown {
      some(:help) => <Help/>
      some(:new_night) => <NewNight/>
      some(:report) => <Report/>
      none => {}
    }
    <Tooltips/>
  </main>
}
