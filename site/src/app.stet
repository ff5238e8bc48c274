import widgets/tooltips { Tooltips }
import ./views/gauges { Hauls, Ledger, NightGauge, PatienceGauge, ScoreGauge }
import ./views/stage { Stage }
import ./views/word_bar { WordBar }

view Page() {
  <main class="game dark">
    <div class="dashboard">
      <div class="quay left">
        <h1>"Jellyfish " <span>"at the Intake"</span></h1>
        <NightGauge/>
        <PatienceGauge/>
      </div>
      <div class="quay right">
        <ScoreGauge/>
        <Ledger/>
        <Hauls/>
      </div>
    </div>
    <Stage/>
    <WordBar/>
    <Tooltips/>
  </main>
}
