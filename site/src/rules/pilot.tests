import ./reefs
import ./trip { Fix }

fn expect_clean_sweep(which: Int, seed: Int) {
  var outing = Trip(reefs.all[which], seed)
  while outing.ending is none { outing.advance(steer(outing)) }
  expect outing.ending == :fished_out
  landed = outing.shoal.landings.map(landing => landing.fish)
  expect landed.sorted() == List.filled_by(outing.shoal.fish.size, i => i)
}

// slow/every_wind.stet tries all the other winds.
test "every fish on every reef can be landed before sunset" {
  set_time_limit(120s)
  expect_clean_sweep(each(0..reefs.all.size), each(1, 377))
}

test "so it can in the winds that once beat the pilot" {
  set_time_limit(120s)
  (which, seed) =
    each((0, 169), (0, 390), (1, 330), (2, 78), (2, 328), (2, 453), (2, 653), (2, 678), (2, 778))
  expect_clean_sweep(which, seed)
}

fn meters_gone(track: [Fix], place: fn(Fix) -> Vector) -> F64 {
  var meters = 0.0
  for i in 1..track.size { meters += (place(track[i]) - place(track[i - 1])).length() }
  meters
}

// These were recorded from the game. They change only if how it plays is meant to.
test "the same moves with the same seed give the same paths and the same catch" {
  set_time_limit(120s)
  (which, time, grams, canoe, kite, lure) = each(
    (0, 305.03s, 15_300, 457.523, 1116.370, 1209.454),
    (1, 251.97s, 14_900, 535.610, 985.692, 1095.496),
    (2, 270.6s, 21_500, 440.185, 975.265, 1063.124),
  )
  var outing = Trip(reefs.all[which], 3)
  while outing.ending is none { outing.advance(steer(outing)) }
  expect outing.time == time and outing.shoal.grams_landed() == grams
  expect meters_gone(outing.track, fix => fix.canoe).is_near(canoe, 0.001)
  expect meters_gone(outing.track, fix => fix.kite).is_near(kite, 0.001)
  expect meters_gone(outing.track, fix => fix.lure).is_near(lure, 0.001)
}
