// What's worked out from a trip's track, for the chart.
import ./lure { Gait }
import ./reef { Bounds }
import ./trip { Fix }
import ./vector { Vector }

pub table Traveler | title: Str {
  canoe            | "Canoe"
  kite             | "Kite"
  lure             | "Lure"
}

pub fn Traveler.place(self, fix: Fix) -> Vector {
  match self {
    :canoe => fix.canoe
    :kite => fix.kite
    :lure => fix.lure
  }
}

pub fn Traveler.path(self, track: [Fix]) -> List<Vector> { track.map(fix => @place(fix)) }

// How far it went over the water.
pub fn Traveler.meters(self, track: [Fix]) -> Int {
  var total = 0.0
  for i in 1..track.size { total += @place(track[i - 1]).distance_to(@place(track[i])) }
  total.round().to_int_clamped()
}

// The edges of the chart.
pub fn bounds_for(track: [Fix]) -> Bounds {
  // It has the whole reef, and every point of each path.
  claim is_within(reef.bounds, result)
  claim every fix in track {
    every traveler: Traveler { is_within(room_for(traveler.place(fix)), result) }
  }

  var edges = reef.bounds
  for fix in track {
    edges = edges.joined(room_for(fix.canoe)).joined(room_for(fix.kite)).joined(room_for(fix.lure))
  }

  edges
}

// Enough room for a dot to be drawn there.
fn room_for(place: Vector) -> Bounds {
  Bounds { west: place.x - 4.0, north: place.y - 4.0, east: place.x + 4.0, south: place.y + 4.0 }
}

spec fn is_within(inner: Bounds, outer: Bounds) -> Bool {
  sticks_out = inner.west < outer.west
    or inner.north < outer.north
    or inner.east > outer.east
    or inner.south > outer.south
  not sticks_out
}

// A stretch of time in which the lure did one thing.
pub data Spell { gait: Gait, length: Duration }

pub fn spells(track: [Fix]) -> List<Spell> {
  var found = List<Spell>()
  for i in 1..track.size {
    (gait, length) = (track[i].gait, track[i].time - track[i - 1].time)
    if found.last()?.gait == gait {
      found[found.size - 1].length += length
    } else {
      found.push(Spell { gait, length })
    }
  }

  found
}

pub fn time_spent(track: [Fix], gait: Gait) -> Duration {
  Duration.from_ms(
    spells(track).filter(spell => spell.gait == gait).sum(spell => spell.length.ms())
  )
}
