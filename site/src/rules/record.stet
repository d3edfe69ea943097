// What's kept of a trip: enough to show its catch and its chart, and to fish its wind again.
import ./species { Species }
import ./trip { Fix, Trip }
import ./vector { Vector }

// A fish of the catch. `time` is when it was landed.
pub data Prize { species: Species, grams: Int, time: Duration, struck_at: Vector }

pub data Record {
  reef_name: Text,
  seed: Int,
  track: List<Fix>,
  prizes: List<Prize>,
  // These are positions in the reef's list of pools.
  scared: List<Int>,
  escapes: Int,
} where track.size > 0

// The trip as far as it has gone.
pub fn Record.new(outing: Trip) -> Record {
  // It's this trip's wind, paths and catch, up to this very tick.
  claim result.seed == outing.seed and result.reef_name == outing.reef.name
  claim result.length() == outing.time
  claim identical(result.track, outing.track)
    or identical(result.track, outing.track + [outing.fix()])
  claim result.prizes.size == outing.shoal.landings.size
  claim every i, landing in outing.shoal.landings {
    (prize, one) = (result.prizes[i], outing.shoal.fish[landing.fish])
    prize.species == one.species and prize.grams == one.grams and prize.time == landing.time
  }

  var track = outing.track
  if track.last()?.time != outing.time { track.push(outing.fix()) }
  prizes = outing.shoal.landings.map(landing => {
    one = outing.shoal.fish[landing.fish]
    strike = outing.events.first_where(event => event.what == :strike(landing.fish))
      else panic("a fish strikes before it's landed")
    Prize { species: one.species, grams: one.grams, time: landing.time, struck_at: strike.place }
  })

  Record {
    reef_name: outing.reef.name,
    seed: outing.seed,
    track,
    prizes,
    scared: outing.events.filter_map(event => if event.what is :scare(pool) { pool } else { none }),
    escapes: outing.events.count(event => event.what is :escape(_)),
  }
}

// How long the trip was on the water.
pub fn Record.length(self) -> Duration { @track[@track.size - 1].time }

pub fn Record.grams(self) -> Int { @prizes.sum(prize => prize.grams) }

// A catch's weight, and its time, which is that of its last landing.
pub data Score { grams: Int, time: Duration }

pub fn Record.score(self) -> Score {
  Score { grams: @grams(), time: @prizes.last()?.time else 0s }
}
