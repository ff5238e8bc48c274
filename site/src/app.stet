import widgets/tooltips { Tooltips }
import ./views/stage { Stage }
import ./views/word_bar { WordBar }

view Page() {
  <main class="game dark">
    <Stage/>
    <WordBar/>
    <Tooltips/>
  </main>
}
