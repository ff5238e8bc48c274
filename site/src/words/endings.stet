// English spelling rules for adding an ending to a word.

const vowels = ascii_set("aeiou")

// "wave" gives "waves", "splash" gives "splashes" and "jelly" gives "jellies".
pub fn with_s(word: Str) -> Text {
  if ["s", "x", "z", "ch", "sh"].any(hiss => word.ends_with(hiss)) { return "{word}es" }
  if has_consonant_then_y(word) { "{without_last(word)}ies" } else { "{word}s" }
}

// Adds "ed", "er", "est" or "ing". A word of one syllable doubles its last letter when it needs
// to. In a longer word that depends on the stress, so the caller has to say.
pub fn with_ending(word: Str, ending: Str, is_stressed: Bool = false) -> Text {
  if ending == "ing" {
    if word.strip_suffix("ie") is some(start) { return "{start}ying" }
    if ["ee", "oe", "ye", "y"].any(kept => word.ends_with(kept)) { return "{word}ing" }
  }

  if word.ends_with("e") { return "{without_last(word)}{ending}" }
  if has_consonant_then_y(word) { return "{without_last(word)}i{ending}" }
  if is_stressed or is_short_syllable(word) { return "{word}{word[word.size - 1..]}{ending}" }
  "{word}{ending}"
}

// "calm" gives "calmly", "easy" gives "easily" and "gentle" gives "gently".
pub fn with_ly(word: Str) -> Text {
  if has_consonant_then_y(word) { return "{without_last(word)}ily" }
  has_silent_le = word.ends_with("le") and not vowels.has(word[word.size - 3])
  if has_silent_le { "{without_last(word)}y" } else { "{word}ly" }
}

fn without_last(word: Str) -> Str { word[..word.size - 1] }

fn has_consonant_then_y(word: Str) -> Bool {
  word.ends_with("y") and not vowels.has(word[word.size - 2])
}

// Whether the word has just one vowel, with one consonant after it that can be doubled.
fn is_short_syllable(word: Str) -> Bool {
  word.bytes.count(letter => vowels.has(letter) or letter == 'y') - Int(word.starts_with("y")) == 1
    and vowels.has(word[word.size - 2])
    and word[word.size - 1] is not 'w' | 'x' | 'y'
}
