import ../helpers { piloted }
import ./record { Prize }
import ./reefs
import ./trip { Trip }
import ./vector { Vector }

fn best_of(record: Record) -> Best {
  var best = Best()
  expect best.offer(record, none)
  best
}

test "an equal weight sets the best only in less time" {
  (delay, time, is_best) = each((2s, 302.89s, true), (5s, 303.57s, false), (0s, 303.03s, false))
  (first, second) = (Record(piloted().outing), Record(piloted(delay: delay).outing))
  var best = best_of(first)
  expect second.score() == Score { grams: 15_300, time }
  expect best.offer(second, none) == is_best
  expect best.record == if is_best { second } else { first }
}

test "a best with no trip is set by a catch that equals it, but never by an empty one" {
  (empty, one_fish) = (Record(piloted(until: 5s).outing), Record(piloted(until: 30s).outing))
  var best = Best()
  expect not best.offer(empty, none) and best == Best()
  best = raised_to(Frozen.of(best), 500).into_owned()
  expect best.offer(one_fish, none) and best.time() == 26.55s
  best = raised_to(Frozen.of(best), 500).into_owned()
  expect best.record == one_fish
  best = raised_to(Frozen.of(best), 600).into_owned()
  expect best.time() is none and not best.offer(one_fish, one_fish.score())
}

test "a best reads back exactly, and only for its own reef" {
  best = if each(true, false) { best_of(Record(piloted().outing)) } else { Best(500) }
  text = best.to_text("Home Lagoon")
  expect from_text(text, "Home Lagoon") == best and from_text(text, "The Braids") is none
}

test "a best that's cut short, or has any letter changed, isn't read" {
  short = Record(piloted(until: 30s).outing)
  text = best_of(Record { ..short, track: short.track[..3] }).to_text("Home Lagoon")
  for at in 0..text.size {
    expect from_text(text[..at], "Home Lagoon") is none
    other = if text[at] == 'Q' { "g" } else { "Q" }
    expect from_text("{text[..at]}{other}{text[at + 1..]}", "Home Lagoon") is none
  }
}

type TabNumber = Int where 0 <= it < 3
type Few = Int where 1 <= it <= 3

// One of three tabs that are fishing the same reef lands a fish, or ends its trip and sets out
// again. A trip is known by its seed.
type Deed = land(TabNumber, hectograms: Few, seconds: Few) | end_trip(TabNumber)
data Attempt { record: Record, best_already_set: Score? = none }

test "of trips that overlap, the best belongs to the first that reached the best score" (
  deeds: List<Deed>,
) {
  start = Record(Trip(reefs.all[0], 0))
  var best = Best()
  var attempts = List.filled_by(3, seed => Attempt { record: Record { ..start, seed } })
  var catches = List<(Int, Int, Duration)>()
  for i, deed in deeds {
    tab = match deed {
      :land(tab, _, _) | :end_trip(tab) => tab
    }

    edit attempt = attempts[tab]
    if deed is :land(_, hectograms, seconds) {
      time = (attempt.record.prizes.last()?.time else 0s) + 1s * seconds
      attempt.record.prizes.push(Prize {
        species: :keeltail,
        grams: hectograms * 100,
        time,
        struck_at: Vector {},
      })

      catches.push((attempt.record.seed, attempt.record.prizes.sum(prize => prize.grams), time))
    }

    is_best = best.offer(attempt.record, attempt.best_already_set)
    attempt.best_already_set = if is_best { attempt.record.score() } else { none }

    winner = catches.sorted_by(((_, grams, time)) => (-grams, time)).first()
    expect best.grams == (winner?.1 else 0) and best.time() == winner?.2
    expect best.record?.seed == winner?.0 and is_best == (winner?.0 == attempt.record.seed)
    if deed is :end_trip(_) {
      attempt = Attempt { record: Record { ..start, seed: 3 + i } }
    }
  }
}

test "the longest trip is kept in under 230 KB" {
  var outing = Trip(reefs.all[0], 3)
  while outing.ending is none { outing.advance(trip.Input {}) }
  longest = best_of(Record { ..Record(outing), prizes: Record(piloted().outing).prizes })
  text = longest.to_text("Home Lagoon")
  expect outing.time == 6m and text.size < 230_000 and from_text(text, "Home Lagoon") == longest
}
