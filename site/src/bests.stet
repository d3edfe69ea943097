// The heaviest catch from each reef, which is kept in the browser.
import json { Json }
import storage

data Bests { grams_by_reef: Map<Text, Int> = Map() }
Bests is Json

live saved = storage.slot("bests", Bests {})

pub fn grams_at(reef_name: Str) -> Int { @saved.value.grams_by_reef.get(reef_name) else 0 }

// Keeps a catch if it's the heaviest yet, and says whether it was.
pub fn offer(reef_name: Text, grams: Int) -> Bool {
  @saved.change(bests => {
    is_best = grams > (bests.grams_by_reef.get(reef_name) else 0)
    if is_best { bests.grams_by_reef[reef_name] = grams }
    is_best
  })
}
