// The town's districts, from left to right. Each is lit by the pump in the same place.
import ./grid { Lane }

pub table District | title: Str {
  lighthouse       | "the Lighthouse"
  fish_market      | "the Fish Market"
  chapel           | "Chapel Row"
  old_town         | "the Old Town"
  clock_tower      | "Clock Square"
  hospital         | "the Hospital"
  mill             | "Mill Lane"
  towers           | "the Towers"
  funfair          | "the Funfair"
}

pub fn District.capitalized(self) -> Text { @title[..1].upper_ascii() + @title[1..] }

pub fn lit_by(lane: Lane) -> District { District.all[lane] }
