// Each reef's best, which is kept in the browser. The weights are saved together, and apart from
// the trips, so that a trip that's damaged or has no room doesn't take its weight with it.
import json { Json }
import storage
import ./rules/best { Best }
import ./rules/record { Record, Score }
import ./rules/reefs

const trip_prefix = "best/"

data Bests { grams_by_reef: Map<Text, Int> = Map() }
Bests is Json

// The usual notice of a failed save would cover the reel's buttons in the middle of a trip.
live saved = storage.slot("bests", Bests {}, shows_notice: false)
pub live is_unsaved = @saved.has_failed

// These aren't slots, which would go on showing a trip that couldn't be saved.
var trips = read_all()

// Nothing reads this, but the watch lasts only as long as a live value holds it. Without it, this
// tab wouldn't hear of a trip that another has saved.
live _other_tabs = storage.watch(trip_prefix, on.outside_change: @trips = read_all())

pub fn at(reef_name: Str) -> Frozen<Best> {
  best.raised_to(@trips[reef_name], weight_at(reef_name))
}

// The weight that would be left if the reef's trip were lost.
pub fn weight_at(reef_name: Str) -> Int { @saved.value.grams_by_reef.get(reef_name) else 0 }

// Whether either the weight or the trip that's saved falls short of this one.
pub fn is_behind(record: Record) -> Bool {
  weight_at(record.reef_name) < record.grams() or at(record.reef_name).is_beaten_by(record.score())
}

// Whether a trip holds its reef's best, and if so how much of the trip could be saved.
pub type Standing = not_best | kept | kept_to_last_landing | not_kept

// Keeps a trip if it's the best yet. `best_already_set` is the best that it set earlier, if it did.
pub fn offer(record: Record, best_already_set: Score?) -> Standing {
  // Another tab may have saved something that this one hasn't heard of.
  name = record.reef_name
  earlier = read_trip(name)
  @trips[name] = earlier
  earlier_weight = save_weight(name, max(record.grams(), earlier.grams))
  var kept = best.raised_to(earlier, earlier_weight).into_owned()
  if not kept.offer(record, best_already_set) { return :not_best }

  is_saved = save_trip(name, kept)

  // A trip that's been outweighed gives up its room, which the weight may have needed.
  if not is_saved and kept.grams > earlier.grams { _ = save_trip(name, Best(kept.grams)) }
  if @is_unsaved { _ = save_weight(name, kept.grams) }

  if is_saved { return :kept }
  if earlier.record?.score() == record.score() { :kept_to_last_landing } else { :not_kept }
}

fn read_all() -> Map<Text, Frozen<Best>> {
  Map.of(reefs.all, waters => (waters.name, read_trip(waters.name)))
}

fn read_trip(reef_name: Str) -> Frozen<Best> {
  text = Storage.get(:local, "{trip_prefix}{reef_name}") else ""
  Frozen.of(best.from_text(text, reef_name) else Best())
}

// Returns false if there's no room, and then what was there stays.
fn save_trip(reef_name: Text, kept: Best) -> Bool {
  is_saved = Storage.set(:local, "{trip_prefix}{reef_name}", kept.to_text(reef_name))
  if is_saved { @trips[reef_name] = Frozen.of(kept) }
  is_saved
}

// Returns the weight that was saved until now.
fn save_weight(reef_name: Text, grams: Int) -> Int {
  @saved.change(bests => bests.keep_heavier(reef_name, grams))
}

fn Bests.keep_heavier(edit self, reef_name: Text, grams: Int) -> Int {
  claim result == ((old @grams_by_reef).get(reef_name) else 0)
  claim (@grams_by_reef.get(reef_name) else 0) == max(grams, result)
  claim every name, other in old @grams_by_reef {
    name == reef_name or @grams_by_reef.get(name) == other
  }

  heaviest = @grams_by_reef.get(reef_name) else 0
  if grams > heaviest { @grams_by_reef[reef_name] = grams }
  heaviest
}
