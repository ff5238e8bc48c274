// The dialog that explains the game.
import icons { Icon }
import widgets/dialog { Dialog }
import widgets/shortcuts
import ../rules/call { answer_bonus, lapse_cost, waves_to_answer }
import ../rules/night { full_patience, hints_a_night, points_for_patience }
import ../rules/swarm { wave_count }
import ../state/keys
import ../state/sheets

pub view Help() {
  <Dialog aria-label="How to play" on.close={sheets.close()}>
    <h2 tabindex="-1" autofocus>"Keep the town lit until dawn"</h2>
    <p class="muted">
      "Jellyfish are piling against the power station's water screens, and {wave_count} waves of them will come tonight."
    </p>
    <ul>
      <Point title="Spell to rescue." icon={icons.spline}>
        "Drag or tap through three or more touching jellyfish, using each once. Long words score far more, and gold doubles a word."
      </Point>
      <Point title="Gaps draw the swarm." icon={icons.waves}>
        "An ordinary word lets a wave in, and the water rushes to the clearest screens. Outlines show which pile each letter will join."
      </Point>
      <Point title="Shut a pump to steer." icon={icons.fan}>
        "It stays shut for one wave. A shut screen draws no water, and nor does one that's blocked by six jellyfish."
      </Point>
      <Point title="Mind the town." icon={icons.lightbulb_off}>
        "Each idle pump darkens a district, and costs one patience a wave. Lose all {full_patience} and it's a blackout. "
        "Each letter after a word's fourth wins one back. What's left at dawn scores {points_for_patience} apiece."
      </Point>
      <Point title="Answer the town's calls." icon={icons.megaphone}>
        "Every fourth wave, a district may call for a word that's one shut pump and one wait away. "
        "Lifting it scores {answer_bonus} more, and lets no wave in. After {waves_to_answer} waves the call lapses, and costs {lapse_cost} patience."
      </Point>
      <Point title="Ask for a hint." icon={icons.lightbulb}>
        "You have {hints_a_night} a night. A hint traces the best-scoring word that keeps the lights on for this move, with the pumps as they're set. "
        "If no word does, it traces the best of all, and the gauge reads 0."
      </Point>
      <Point title="A storm won't wait." icon={icons.cloud_lightning}>
        "When its clock runs out, it lifts the word that you've traced. With no word, the wave just comes in."
      </Point>
    </ul>
    <details>
      <summary>"With a keyboard"</summary>
      <p>
        "Type a word to trace it on its best chain, judged as a hint is. Press 1 to 9 for the pumps."
      </p>
      <shortcuts.Sheet commands={keys.commands}/>
    </details>
    <footer><button class="primary" on.click={sheets.close()}>"Back to the bay"</button></footer>
  </Dialog>
}

view Point(title: Str, icon: icons.Drawing, children: view()) {
  <li><Icon name={icon}/><p><strong>{title}</strong> " " children()</p></li>
}
