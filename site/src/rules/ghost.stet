// A race's ghost is only the record of an earlier trip, read off by the clock. No rule of a trip
// knows of it, so it can't touch anything.
import ./record { Record, Score }

// What it has landed so far.
pub fn grams_by(ghost: Record, time: Duration) -> Int {
  ghost.prizes.filter(prize => prize.time <= time).sum(prize => prize.grams)
}

pub type Margin = grams(Int) | time(Duration)
pub type Verdict = won(Margin) | lost(Margin) | dead_heat

pub fn verdict(player: Score, ghost: Score) -> Verdict {
  // Weight comes first, and then time. The margin is never zero, and is the whole difference.
  claim (result == :dead_heat) == (player == ghost)
  claim match result {
    :won(:grams(by)) => by > 0 and player.grams == ghost.grams + by
    :lost(:grams(by)) => by > 0 and ghost.grams == player.grams + by
    :won(:time(by)) => player.grams == ghost.grams and by > 0s and ghost.time - player.time == by
    :lost(:time(by)) => player.grams == ghost.grams and by > 0s and player.time - ghost.time == by
    :dead_heat => true
  }

  if player.grams > ghost.grams { return :won(:grams(player.grams - ghost.grams)) }
  if player.grams < ghost.grams { return :lost(:grams(ghost.grams - player.grams)) }
  if player.time < ghost.time { return :won(:time(ghost.time - player.time)) }
  if player.time > ghost.time { return :lost(:time(player.time - ghost.time)) }
  :dead_heat
}
