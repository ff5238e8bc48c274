import ./current { Offset }

pub type Letter = u8 where 'a' <= it <= 'z'

// A jellyfish before it arrives: what it carries, and where in the bay it will come in.
pub data Drifter { letter: Letter, offset: Offset, is_golden: Bool = false }

// Jellyfish are numbered from 0 as they arrive.
pub data Jelly { key id: Int, letter: Letter, offset: Offset, is_golden: Bool }

// Whether these are the jellyfish that were dealt, in the same order.
pub spec fn are_dealt_as(jellies: [Jelly], drifters: [Drifter]) -> Bool {
  jellies.size == drifters.size and every i, jelly in jellies {
    jelly.letter == drifters[i].letter
      and jelly.offset == drifters[i].offset
      and jelly.is_golden == drifters[i].is_golden
  }
}

pub fn Jelly.is_vowel(self) -> Bool { @letter is 'a' | 'e' | 'i' | 'o' | 'u' }

pub fn Jelly.capital(self) -> Text { "{Char(@letter)}".upper_ascii() }

pub fn spelling(jellies: [Jelly]) -> Text {
  claim result.bytes == jellies.map(jelly => u8(jelly.letter))

  var letters = ""
  for jelly in jellies { letters.push(jelly.letter) }
  letters
}
