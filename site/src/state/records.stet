// The best score on each tide.
import json { Json }
import storage
import ../rules/swarm { Tide }

data Records { best: Map<Text, Int> = Map() }
Records is Json

fn Records.enter(edit self, tide: Tide, score: Int) {
  // No best score is ever lowered or lost.
  claim every name, best in old @best { @best.get(name) is some(now) and now >= best }
  claim @best.get(tide.name) is some(best) and best >= score

  // And none is made up.
  claim every name, best in @best {
    (old @best).get(name) == best or (name == tide.name and best == score)
  }

  @best[tide.name] = max(score, @best.get(tide.name) else score)
}

live saved = storage.slot("records", Records {})

pub fn best_on(tide: Tide) -> Int? { @saved.value.best.get(tide.name) }

pub fn enter(tide: Tide, score: Int) {
  if score > 0 { @saved.change(it => it.enter(tide, score)) }
}
