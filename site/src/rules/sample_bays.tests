// Bays that are laid out by hand, for tests.
import ./bay { Bay }
import ./current { Offset }
import ./grid { Cell, Lane, Row, lane_count }
import ./jelly { Drifter, Letter, spelling }

// Each pile is spelled from the screen outward. A capital is a golden jellyfish.
pub fn bay_with(piles: [Str], drifting: [(Letter, Offset)] = []) -> Bay {
  var bay = Bay()
  for lane, pile in piles {
    for other in 0..lane_count {
      if other != lane { bay.switch_pump(other) }
    }

    for i, letter in pile.lower_ascii().bytes {
      bay.admit(Drifter { letter, offset: 0, is_golden: letter != pile[i] })
    }

    bay.surge()
    bay.restart_pumps()
  }

  for (letter, offset) in drifting { bay.admit(Drifter { letter, offset }) }
  bay
}

pub fn pile_letters(bay: Bay) -> List<Text> { bay.piles.map(pile => spelling(pile)) }

pub fn cells(places: [(Lane, Row)]) -> List<Cell> {
  places.map(((lane, row)) => Cell { lane, row })
}
