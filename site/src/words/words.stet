// The built-in words. The lists beside this file hold stems, whose forms are worked out when the
// page is built. There's no Q in the swarm, so there's none in the lists.
//
// In a list, "+" after a verb doubles its last letter, as in "admitted". "*" after a verb adds the
// one who does it, as in "diver", and after an adjective it adds the adverb.
import ./endings { with_ending, with_ly, with_s }

pub const shortest = 3

const nouns: Str = embed "nouns.txt"
const verbs: Str = embed "verbs.txt"
const adjectives: Str = embed "adjectives.txt"

// The past tenses of these are irregular, and are among the others. samples/past-tenses.txt lists
// them for the tests.
const strong_verbs: Str = embed "strong-verbs.txt"

// These are taken just as they're written.
const others: Str = embed "others.txt"

const all: List<Text> = every_form()

// The proofs depend on these, which the build works out.
const is_in_order: Bool = all.is_sorted()
const has_no_scraps: Bool = all.all(word => word.size >= shortest)

// Whether the letters are anywhere in the list.
pub spec fn is_listed(letters: [u8]) -> Bool { all.any(word => word.bytes == letters) }

pub spec fn is_start_of_listed(letters: [u8]) -> Bool {
  all.any(word => word.bytes.starts_with(letters))
}

pub fn is_word(letters: Str) -> Bool {
  claim result == is_listed(letters.bytes)
  claim if result { letters.size >= shortest }

  prove is_in_order and has_no_scraps
  first_from(all, letters) == letters
}

pub fn begins_word(letters: Str) -> Bool {
  claim result == is_start_of_listed(letters.bytes)

  first_from(all, letters) is some(word) and word.starts_with(letters)
}

// The first word that doesn't come before these letters.
fn first_from(words: [Text], letters: Str) -> read Text? {
  proved require words.is_sorted()
  claim (result == letters) == words.any(word => word.bytes == letters.bytes)
  claim (result is some(first) and first.starts_with(letters))
    == words.any(word => word.starts_with(letters))

  words.get(words.partition_point(word => word < letters))
}

fn every_form() -> List<Text> {
  var forms = Set<Text>()
  for entry in others.words() { forms.add(entry) }
  for entry in nouns.words() { add_all(edit forms, [entry, with_s(entry)]) }
  for entry in verbs.words() { add_all(edit forms, verb_forms(entry, ["ed", "ing"])) }
  for entry in strong_verbs.words() { add_all(edit forms, verb_forms(entry, ["ing"])) }
  for entry in adjectives.words() { add_all(edit forms, adjective_forms(entry)) }

  forms.keys().filter(form => form.size >= shortest).sorted()
}

fn add_all(edit forms: Set<Text>, added: [Text]) {
  for form in added { forms.add(form) }
}

fn stem_of(entry: Str) -> Str {
  entry.strip_suffix("*") else entry.strip_suffix("+") else entry
}

fn verb_forms(entry: Str, endings: [Str]) -> List<Text> {
  stem = stem_of(entry)
  var forms: List<Text> = [stem, with_s(stem)]
  for ending in endings {
    forms.push(with_ending(stem, ending, is_stressed: entry.ends_with("+")))
  }

  if entry.ends_with("*") {
    forms.extend([with_ending(stem, "er"), with_ending(stem, "ers")])
  }

  forms
}

fn adjective_forms(entry: Str) -> List<Text> {
  stem = stem_of(entry)
  var forms: List<Text> = [stem, with_ending(stem, "er"), with_ending(stem, "est")]
  if entry.ends_with("*") { forms.push(with_ly(stem)) }
  forms
}
