// The heaviest catch from each reef, which is kept in the browser.
import json { Json }
import storage

data Bests { grams_by_reef: Map<Text, Int> = Map() }
Bests is Json

live saved = storage.slot("bests", Bests {})

pub fn grams_at(reef_name: Str) -> Int { @saved.value.grams_by_reef.get(reef_name) else 0 }

// Keeps a catch if it's the heaviest yet, and says whether it was.
pub fn offer(reef_name: Text, grams: Int) -> Bool {
  @saved.change(bests => bests.keep_heavier(reef_name, grams))
}

fn Bests.keep_heavier(edit self, reef_name: Text, grams: Int) -> Bool {
  spec best = (old @grams_by_reef).get(reef_name) else 0
  claim result == (grams > best)
  claim (@grams_by_reef.get(reef_name) else 0) == max(grams, best)
  claim every name, other in old @grams_by_reef {
    name == reef_name or @grams_by_reef.get(name) == other
  }

  is_best = grams > (@grams_by_reef.get(reef_name) else 0)
  if is_best { @grams_by_reef[reef_name] = grams }
  is_best
}
