// The figures: how far the night has gone, how the town feels, the score, and the jellyfish count.
import ../rules/night { full_patience }
import ../rules/swarm { wave_count }
import ../state/game
import ../state/selection

const dusk_minute = 22 * 60
const minutes_a_wave = 20

pub fn clock_time(waves_landed: Int) -> Text {
  minute = dusk_minute + minutes_a_wave * waves_landed
  "{(minute / 60 % 24).zero_pad(2)}:{(minute % 60).zero_pad(2)}"
}

pub view NightGauge() {
  waves_left = wave_count - game.night.waves_landed

  <section class="gauge night">
    <h2>{game.shift.tide.title}</h2>
    <p>
      <strong>{clock_time(game.night.waves_landed)}</strong>
      " "
      <span>{waves_left.with_noun("wave", "waves")} " left"</span>
    </p>
    <div class="track"><div style.width="{100 * game.night.waves_landed / wave_count}%"></div></div>
  </section>
}

// Lamps that the next wave will put out, or light, are marked.
pub view PatienceGauge() {
  (now, next) = (game.night.patience, selection.forecast.patience)

  <section class="gauge patience" class.low={min(now, next) <= 4}>
    <h2>"Patience"</h2>
    <p>
      <strong>{now}</strong>
      " "
      <span>
        if next == now { "of {full_patience}" } else { "→ {next}" }
      </span>
    </p>
    <div class="lamps">
      for lamp in 1..=full_patience {
        <i
          class.lit={lamp <= min(now, next)}
          class.losing={next < lamp <= now}
          class.gaining={now < lamp <= next}
        ></i>
      }
    </div>
  </section>
}

pub view ScoreGauge() {
  <section class="gauge score">
    <h2>"Score"</h2>
    <p><strong>{game.night.score().with_commas()}</strong></p>
  </section>
}

pub view Ledger() {
  bay = game.night.bay

  <ul class="ledger" aria-label="Jellyfish">
    <li><b>{bay.arrived}</b> " arrived"</li>
    <li class="drifting"><b>{bay.drifting.size}</b> " drifting"</li>
    <li class="stuck"><b>{bay.stuck()}</b> " stuck"</li>
    <li class="rescued"><b>{bay.rescued.size}</b> " rescued"</li>
  </ul>
}

// The latest word comes first. Here the down arrow scrolls, and doesn't let a wave in.
pub view Hauls() {
  <ol class="hauls" aria-label="Words lifted" on.keydown.down={event.stop_propagation()}>
    for number, haul in reverse game.night.hauls key number {
      <li class.golden={haul.is_golden}>
        {haul.word.upper_ascii()} " " <small>{haul.points}</small>
      </li>
    }
  </ol>
}
