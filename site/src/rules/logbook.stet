// What's worked out from a trip's track, for the chart.
import ./lure { Gait }
import ./trip { Fix }
import ./vector { Vector }

pub table Traveler | title: Str {
  canoe            | "Canoe"
  kite             | "Kite"
  lure             | "Lure"
}

pub fn Traveler.place(self, fix: Fix) -> Vector {
  match self {
    :canoe => fix.canoe
    :kite => fix.kite
    :lure => fix.lure
  }
}

pub fn Traveler.path(self, track: [Fix]) -> List<Vector> { track.map(fix => @place(fix)) }

// How far it went over the water.
pub fn Traveler.meters(self, track: [Fix]) -> Int {
  var total = 0.0
  for i in 1..track.size { total += @place(track[i - 1]).distance_to(@place(track[i])) }
  total.round().to_int_clamped()
}

// A stretch of time in which the lure did one thing.
pub data Spell { gait: Gait, length: Duration }

pub fn spells(track: [Fix]) -> List<Spell> {
  var found = List<Spell>()
  for i in 1..track.size {
    (gait, length) = (track[i].gait, track[i].time - track[i - 1].time)
    if found.last()?.gait == gait {
      found[found.size - 1].length += length
    } else {
      found.push(Spell { gait, length })
    }
  }

  found
}

pub fn time_spent(track: [Fix], gait: Gait) -> Duration {
  Duration.from_ms(
    spells(track).filter(spell => spell.gait == gait).sum(spell => spell.length.ms())
  )
}
