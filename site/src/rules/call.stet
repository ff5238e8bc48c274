// A district's call for a word, and when each district calls.
import ./districts { District }
import ./grid { Lane }

pub const answer_bonus = 500
pub const lapse_cost = 2
pub const waves_to_answer = 3

// An answer keeps the number of waves that had landed by then.
pub type Fate = open | answered(after_wave: Size) | lapsed

// The pump is the first that would have brought the word when the call was made.
pub data Call {
  district: District,
  word: Text,
  pump: Lane,
  key after_wave: Size,
  fate: Fate = :open,
}

pub fn Call.is_answered(self) -> Bool { @fate is :answered(_) }

// How many more waves it takes for the call to lapse, once this many have landed.
pub fn Call.waves_left(self, waves_landed: Size) -> Int {
  @after_wave + waves_to_answer - waves_landed
}

// Whether it will lapse as the next wave lands, unless it's answered first.
pub fn Call.is_on_last_wave(self, waves_landed: Size) -> Bool { @waves_left(waves_landed) == 1 }

pub table caller_after(wave: Int) -> District? {
  4    => :fish_market
  8    => :lighthouse
  12   => :mill
  16   => :hospital
  20   => :funfair
  else => none
}
