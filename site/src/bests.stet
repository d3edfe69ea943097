// The heaviest catch from each reef, which is kept in the browser.
import json { Json }
import storage

data Bests { grams_by_reef: Map<Text, Int> = Map() }
Bests is Json

// The usual notice of a failed save would cover the reel's buttons in the middle of a trip.
live saved = storage.slot("bests", Bests {}, shows_notice: false)
pub live is_unsaved = @saved.has_failed

pub fn grams_at(reef_name: Str) -> Int { @saved.value.grams_by_reef.get(reef_name) else 0 }

// Keeps a trip's catch so far if it's the heaviest yet, and says whether that trip holds the best.
// `own_best` is the best that the same trip set earlier, if it did.
pub fn offer(reef_name: Text, grams: Int, own_best: Int?) -> Bool {
  @saved.change(bests => bests.keep_heavier(reef_name, grams, own_best))
}

fn Bests.keep_heavier(edit self, reef_name: Text, grams: Int, own_best: Int?) -> Bool {
  // Equaling a best doesn't set it, but a trip doesn't compete with what it saved itself.
  spec best = (old @grams_by_reef).get(reef_name) else 0
  claim result == (grams > best or (grams == best and own_best == best))
  claim (@grams_by_reef.get(reef_name) else 0) == max(grams, best)
  claim every name, other in old @grams_by_reef {
    name == reef_name or @grams_by_reef.get(name) == other
  }

  heaviest = @grams_by_reef.get(reef_name) else 0
  if grams <= heaviest { return grams == heaviest and own_best == heaviest }
  @grams_by_reef[reef_name] = grams
  true
}
