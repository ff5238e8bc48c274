// Which word the town asks for: the longest that's one shut pump away.
import ./bay { Bay }
import ./grid { Lane, lane_count }
import ./night { Patience, dark_districts }
import ./search { Survey }

const shortest_call = 4

// A word, and the first pump that would bring it.
pub data Wish { word: Text, pump: Lane }

// Whether the word qualifies for a call by way of this pump. No pump is shut yet.
pub spec fn qualifies(bay: Bay, patience: Int, word: Str, pump: Lane) -> Bool {
  word.size >= 4
    and not bay.offers(word)
    and not after_wave(bay).offers(word)
    and after_wave(with_pump_shut(bay, pump)).offers(word)
    and dark_districts(with_pump_shut(bay, pump)) < patience
}

pub fn best_wish(bay: Bay, patience: Patience) -> Wish? {
  proved require every is_shut in bay.is_shut { not is_shut }
  claim never panics
  claim terminates
  claim if result is some(wish) { qualifies(bay, patience, wish.word, wish.pump) }

  // No word that qualifies is longer, or as long and earlier in the alphabet, and no lower-numbered
  // pump brings this one. There's none only when no word qualifies.
  claim every word: Text {
    every pump: Lane {
      if qualifies(bay, patience, word, pump) {
        result is some(wish)
          and wish.word.size >= word.size
          and (wish.word.size > word.size or wish.word <= word)
          and (wish.word != word or wish.pump <= pump)
      }
    }
  }

  survey = Survey(bay)
  unsteered = survey.words() + survey.words_brought(after_wave(bay))
  prove every word: Text {
    unsteered.has(word) == (bay.offers(word) or after_wave(bay).offers(word))
  }

  var wishes = List<Wish>()
  for pump in 0..lane_count {
    invariant every wish in wishes { qualifies(bay, patience, wish.word, wish.pump) }
    invariant every word: Text {
      every tried in 0..pump {
        if qualifies(bay, patience, word, tried) { wishes.has(Wish { word, pump: tried }) }
      }
    }

    steered = with_pump_shut(bay, pump)
    if dark_districts(steered) >= patience { continue }
    words = survey.words_brought(after_wave(steered))
      .filter(word => word.size >= shortest_call and not unsteered.has(word))
    prove every word: Text { words.has(word) == qualifies(bay, patience, word, pump) }
    wishes.extend(words.map(word => Wish { word, pump }))
  }

  wishes.min_by(wish => (-wish.word.size, wish.word[..], wish.pump))
}

pub fn with_pump_shut(bay: Bay, pump: Lane) -> Bay {
  var steered = copy bay
  steered.switch_pump(pump)
  steered
}

pub fn after_wave(bay: Bay) -> Bay {
  var later = copy bay
  later.surge()
  later
}
