// What a word brings in, and what a night scores.
part of night

pub const points_for_patience = 25

pub data Haul { word: Text, points: Int, is_golden: Bool }

// Longer words are worth much more, and a golden jellyfish doubles a word.
pub fn haul_of(jellies: [Jelly]) -> Haul {
  require jellies.size <= lane_count * lane_depth
  claim never panics
  claim result.word.bytes == jellies.map(jelly => u8(jelly.letter))
  claim result.is_golden == any jelly in jellies { jelly.is_golden }
  claim result.points == jellies.size * (jellies.size - 2) * if result.is_golden { 20 } else { 10 }

  is_golden = jellies.any(jelly => jelly.is_golden)
  points = 10 * jellies.size * (jellies.size - 2)
  Haul { word: spelling(jellies), points: if is_golden { 2 * points } else { points }, is_golden }
}

// What these jellyfish would bring in now.
pub fn Night.haul_for(self, jellies: [Jelly]) -> Haul {
  require jellies.size <= lane_count * lane_depth
  claim never panics
  claim result.word == haul_of(jellies).word and result.is_golden == haul_of(jellies).is_golden
  claim result.points
    == haul_of(jellies).points
      + if @calls_for(jellies.map(jelly => u8(jelly.letter))) { 500 } else { 0 }

  var haul = haul_of(jellies)
  if @is_answer(haul.word) { haul.points += answer_bonus }
  haul
}

pub fn Night.dawn_bonus(self) -> Int {
  if @ending() == :dawn { @patience * points_for_patience } else { 0 }
}

pub fn Night.score(self) -> Int {
  claim result
    == @hauls.sum(haul => haul.points)
      + if @waves_landed >= @waves.size { 25 * @patience } else { 0 }

  @hauls.sum(haul => haul.points) + @dawn_bonus()
}
