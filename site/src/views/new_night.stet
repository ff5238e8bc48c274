// The dialog in which a tide is chosen.
import widgets/dialog { Dialog }
import ../rules/swarm { Tide }
import ../state/game
import ../state/records
import ../state/selection
import ../state/sheets

table blurb(tide: Tide) -> Str {
  :neap   => "Small waves that wait for you. Four-letter words will do."
  :spring => "Big waves that wait for you. You'll need long words."
  :storm  => "Small waves, but one comes every 15 seconds, ready or not."
}

pub view NewNight() {
  var is_todays = game.shift.seed != game.todays_seed()

  fn begin(tide: Tide) {
    selection.clear()
    seed = if @is_todays { game.todays_seed() } else { Random.below(1_000_000) }
    if game.begin(tide, seed) { sheets.close() }
  }

  <Dialog aria-label="A new night" on.close={sheets.close()}>
    // The focus starts here, so that one Enter too many doesn't choose a tide.
    <h2 tabindex="-1" autofocus>"A new night"</h2>
    if game.night.waves_landed > 0 and not game.is_over {
      <p class="muted">"Choosing a tide gives up the night that you're playing."</p>
    }
    <div class="tides">
      for tide in Tide.all {
        <button aria-label={tide.title} aria-description={blurb(tide)} on.click={begin(tide)}>
          <strong>{tide.title}</strong>
          if records.best_on(tide) is some(best) { <b>"Best {best.with_commas()}"</b> }
          <span>{blurb(tide)}</span>
        </button>
      }
    </div>
    <label>
      <input type="checkbox" role="switch" checked={edit @is_todays}/>
      "Today's swarm, the same for everyone"
    </label>
    <footer><button on.click={sheets.close()}>"Back to the bay"</button></footer>
  </Dialog>
}
