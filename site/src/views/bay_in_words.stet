// What the canvas shows, for a screen reader.
import ../rules/jelly { Jelly }
import ../state/game
import ../state/selection

pub view BayInWords() {
  <div id="bay-in-words" class="sr-only">
    <ul class="piles" aria-label="Piles, from each screen outward">
      for lane, pile in game.night.bay.piles key lane {
        <li>
          "Screen {lane + 1}: {if pile.is_empty() { "clear" } else { pile.map(name).join(" ") }}"
        </li>
      }
    </ul>
    <ul class="landings" aria-label="The next wave">
      for landing in selection.forecast.landings key landing.jelly.id {
        <li>
          match landing.lane {
            some(lane) => "{name(landing.jelly)} is heading for screen {lane + 1}"
            none if selection.forecast.is_answer => "{name(landing.jelly)} stays adrift"
            none => "{name(landing.jelly)} has nowhere to go"
          }
        </li>
      }
    </ul>
  </div>
}

fn name(jelly: Jelly) -> Text {
  if jelly.is_golden { "golden {jelly.capital()}" } else { jelly.capital() }
}
