// A race's ghost is only the record of an earlier trip, read off by the clock. No rule of a trip
// knows of it, so it can't touch anything.
import ./logbook { Traveler }
import ./record { Record, Score }
import ./trip { Fix }
import ./vector { Vector }

// Where it is at a time on the clock.
pub fn at(ghost: Record, time: Duration) -> Fix? {
  // It's there until its trip ends, and no longer.
  claim (result is none) == (time > ghost.length())

  if time > ghost.length() { return none }
  track = ghost.track
  next = track.partition_point(fix => fix.time < time)
  if next == 0 or track[next].time == time { return track[next] }

  (from, to) = (track[next - 1], track[next])
  share = (time - from.time).float_seconds() / (to.time - from.time).float_seconds()
  Fix {
    time,
    canoe: glide(:canoe, track, next, share),
    kite: glide(:kite, track, next, share),
    lure: glide(:lure, track, next, share),
    gait: from.gait,
    heading: from.heading + (to.heading - from.heading) * share,
  }
}

// A place on the way to a fix from the one before. It's on a Hermite curve, so there's no jolt in
// speed or direction as each fix is passed.
fn glide(traveler: Traveler, track: [Fix], next: Int, share: F64) -> Vector {
  (from, to) = (traveler.place(track[next - 1]), traveler.place(track[next]))
  seconds = (track[next].time - track[next - 1].time).float_seconds()
  leaving = velocity(traveler, track, next - 1) * seconds - (to - from)
  arriving = velocity(traveler, track, next) * seconds - (to - from)
  from + (to - from + (leaving * (1.0 - share) - arriving * share) * (1.0 - share)) * share
}

fn velocity(traveler: Traveler, track: [Fix], i: Int) -> Vector {
  (before, after) = (track[max(i - 1, 0)], track[min(i + 1, track.size - 1)])
  (traveler.place(after) - traveler.place(before)) / (after.time - before.time).float_seconds()
}

// What it has landed so far.
pub fn grams_by(ghost: Record, time: Duration) -> Int {
  ghost.prizes.filter(prize => prize.time <= time).sum(prize => prize.grams)
}

pub type Margin = grams(Int) | time(Duration)
pub type Verdict = won(Margin) | lost(Margin) | dead_heat

pub fn verdict(player: Score, ghost: Score) -> Verdict {
  // Weight comes first, and then time. The margin is never zero, and is the whole difference.
  claim (result == :dead_heat) == (player == ghost)
  claim match result {
    :won(:grams(by)) => by > 0 and player.grams == ghost.grams + by
    :lost(:grams(by)) => by > 0 and ghost.grams == player.grams + by
    :won(:time(by)) => player.grams == ghost.grams and by > 0s and ghost.time - player.time == by
    :lost(:time(by)) => player.grams == ghost.grams and by > 0s and player.time - ghost.time == by
    :dead_heat => true
  }

  if player.grams > ghost.grams { return :won(:grams(player.grams - ghost.grams)) }
  if player.grams < ghost.grams { return :lost(:grams(ghost.grams - player.grams)) }
  if player.time < ghost.time { return :won(:time(ghost.time - player.time)) }
  if player.time > ghost.time { return :lost(:time(player.time - ghost.time)) }
  :dead_heat
}
