// The player's attempt on a reef's best: how much of the present trip counts, and what came of
// offering that to bests.stet. The loop in game.stet says when each of those may have changed.
// This reads `game.trip` itself, since passing the trip in at each of the pilot's ticks is slower.
import ./bests { Standing }
import ./game
import ./rules/credit { Credit }
import ./rules/record { Score }

// The trip as far as its last landing, or all of it once it has ended. It stops short of the
// pilot's first move.
var counted = Credit()

// The best that this trip has set, unless it was found to have been beaten since. With this, a trip
// can tell its own best from another's that it only ties.
var best_already_set: Score? = none

// Whether the trip held the best when it was last offered, and how much of it could be saved.
pub var standing = Standing.not_best

// The credit is closed just before the pilot's first move, and at no other time.
pub live has_pilot_fished = @counted.is_closed

// What was landed before the pilot made any move.
//
// The second branch only looks like a copy of `Record.score`. The two claims below check the best
// against it, so it reads the live trip, and has to stay independent. If it went through a record,
// a landing that was never counted, or a slip in `score`, could pass them both.
pub live landed_by_player = if @has_pilot_fished and @counted.record is some(record) {
  record.score()
} else {
  Score {
    grams: game.trip.shoal.grams_landed(),
    time: game.trip.shoal.landings.last()?.time else 0s,
  }
}

// The page can be closed after any frame, so a reef's best is never behind the player's catch.
tested claim if game.phase != :ashore {
  bests.weight_at(game.trip.reef.name) >= @landed_by_player.grams
}

// Nor is it slower at the same weight, unless this trip couldn't be saved.
tested claim if game.phase != :ashore and @standing != :not_kept and @landed_by_player.grams > 0 {
  best = bests.at(game.trip.reef.name)
  best.grams > @landed_by_player.grams
    or (best.time() is some(time) and time <= @landed_by_player.time)
}

pub fn reset() {
  @counted = Credit()
  @best_already_set = none
  @standing = :not_best
}

// Takes in as much of the trip as counts, and saves it if it's the best yet.
pub fn count_trip() {
  @counted.extend(game.trip)
  offer()
}

// The pilot is about to make a move, so nothing from here on counts.
pub fn hand_to_pilot() { @counted.close(game.trip) }

fn offer() {
  record = @counted.record else return
  @standing = bests.offer(record, @best_already_set)
  @best_already_set = if @standing == :not_best { none } else { record.score() }
}

// What was saved can be damaged, or lost to another tab that saves at the same moment.
task save_again {
  run while @counted.record is some(record) and bests.is_behind(record)
  restart on bests.weight_at(game.waters.name)

  offer()
}
