import ./layout { Layout }
import ../rules/forecast { Forecast }
import ../rules/jelly { Jelly }
import ../rules/night { Night }

// All that the picture is told about the game.
pub data Facts {
  layout: Layout,
  night: Night,
  traced: List<Jelly>,
  is_word: Bool,
  forecast: Forecast,
  is_stormy: Bool = false,
}
