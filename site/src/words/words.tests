test "stems and their forms are words" {
  word = each(
    "sea",
    "jellies",
    "drifting",
    "bobbed",
    "divers",
    "swam",
    "swimmer",
    "saltiest",
    "calmly",
    "omitted",
  )
  expect is_word(word)
}

test "misspellings, marks and scraps aren't" {
  expect not is_word(each("", "at", "ad", "jellys", "swimmed", "bobed", "dive*", "tid", "zzz"))
}

test "the start of a word is known" {
  expect begins_word("jel") and begins_word("jelly") and not begins_word("jelx")
}

test "the list is large, in order, and holds only letters that are in the swarm" {
  expect all.size > 20_000 and all.is_sorted()
  expect all.all(word => word.bytes.all(letter => letter is 'a'..='p' | 'r'..='z'))
}

test "every entry of every list is a word, however long" {
  for entry in each(nouns, verbs, adjectives, strong_verbs, others).words() {
    stem = entry.trim_chars(ascii_set("*+"))
    expect is_word(stem) or stem.size < 3
  }

  expect is_word("shipwrecking") and is_word("transferring")
}

test "a form that needs a mark isn't made without it" {
  expect not is_word(each("bigly", "blackly", "abandoner", "abandonned"))
}

test "HUNG and REALLY are words" { expect is_word(each("hung", "really")) }

test "STEALER, TRIER and ROTATION are words, and so are their plurals" {
  expect is_word(each("stealer", "stealers", "trier", "triers", "rotation", "rotations"))
}

// These say what a player will expect, so don't trim them to fit the lists.
const everyday: Str = embed "samples/everyday.txt"
const past_tenses: Str = embed "samples/past-tenses.txt"

test "everyday words, and the game's own, are all there" {
  expect everyday.words().list().filter(word => not is_word(word)).join(" ") == ""
}

test "every strong verb has its past tense and its participle" {
  verbs_with_forms = past_tenses.words().list().map(entry => entry.split(':').list())
  expect verbs_with_forms.map(forms => forms[0])
    == strong_verbs.words().list().map(entry => stem_of(entry))
  expect verbs_with_forms.flatten().filter(form => not is_word(form)).join(" ") == ""
}
