// The best score on each tide.
import json { Json }
import storage
import ../rules/swarm { Tide }

data Records { best: Map<Text, Int> = Map() }
Records is Json

live saved = storage.slot("records", Records {})

pub fn best_on(tide: Tide) -> Int? { @saved.value.best.get(tide.name) }

pub fn enter(tide: Tide, score: Int) {
  if score > (best_on(tide) else 0) { @saved.change(it => it.best[tide.name] = score) }
}
