// A reef's best catch, with the trip that set it if that could be kept.
import bytes { Bytes }
import codec
import crc
import ./record { Record, Score }

pub type Best { pub readonly grams: Int, pub readonly record: Record? = none }
  // The weight is that trip's own, and the time, the chart and the ghost have nowhere else to come
  // from.
  claim if @record is some(kept) { kept.prizes.sum(prize => prize.grams) == @grams }

Best is Bytes

// A weight with no trip.
pub fn Best.new(grams: Int = 0) -> Best { Best { grams } }

pub fn Best.time(self) -> Duration? { @record?.score().time }

// Takes in the weight that's saved apart. If that's heavier, this trip isn't the one that set it.
// A trip is large, so it's shared and not copied.
pub fn raised_to(kept: Frozen<Best>, grams: Int) -> Frozen<Best> {
  claim if grams > kept.grams {
    result.grams == grams and result.record is none
  } else {
    identical(result, kept)
  }

  if grams > kept.grams { Frozen.of(Best(grams)) } else { kept }
}

pub fn Best.is_beaten_by(self, score: Score) -> Bool {
  if score.grams <= 0 or score.grams < @grams { return false }
  score.grams > @grams or score.time < (@time() else return true)
}

// Keeps a trip if it holds the best, and says whether it does. `best_already_set` is the best that
// the same trip set earlier, if it did, since a trip doesn't compete with itself.
pub fn Best.offer(edit self, record: Record, best_already_set: Score?) -> Bool {
  spec grams = record.prizes.sum(prize => prize.grams)
  spec time = record.prizes.last()?.time else 0s
  spec time_to_beat = old @record?.prizes.last()?.time
  claim if grams <= 0 or grams < old @grams { not result }
  claim if grams > 0 and grams > old @grams { result }
  claim if grams > 0 and grams == old @grams and old @record is none { result }
  claim if grams > 0 and grams == old @grams and time_to_beat is some(earlier) {
    result == (time < earlier or (time == earlier and best_already_set == record.score()))
  }

  claim if result { identical(@record, some(record)) } else { identical(self, old self) }

  // A best never gets lighter, and at the same weight it never gets slower or loses its trip.
  claim @grams >= old @grams
  claim if @grams == old @grams and old @time() is some(earlier) {
    @time() is some(later) and later <= earlier
  }

  score = record.score()
  is_own = score.grams > 0 and best_already_set == score and @record?.score() == score
  if not (is_own or @is_beaten_by(score)) { return false }
  self = Best { grams: score.grams, record: record }
  true
}

// Every number is kept exactly, so a chart reads back as it was. A damaged one could still be read
// as a trip that nobody fished, or as another reef's, so it has a checksum.
pub fn Best.to_text(self, reef_name: Str) -> Text {
  var body = bytes.encode(self)
  body.put_be32(checksum(reef_name, body))
  codec.base64(body)
}

pub fn from_text(text: Str, reef_name: Str) -> Best? {
  whole = try codec.from_base64_exact(text, codec.base64_standard)
  if whole.size < 4 { return none }
  body = whole[..whole.size - 4]
  if whole.be32(body.size) != checksum(reef_name, body) { return none }
  bytes.try_decode<Best>(body)
}

fn checksum(reef_name: Str, body: [u8]) -> u32 { crc.crc32(crc.crc32(0, reef_name), body) }
