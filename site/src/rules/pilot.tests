import ./reefs

fn expect_clean_sweep(which: Int, seed: Int) {
  var outing = Trip(reefs.all[which], seed)
  while outing.ending is none { outing.advance(steer(outing)) }
  expect outing.ending == :fished_out
  landed = outing.shoal.landings.map(landing => landing.fish)
  expect landed.sorted() == List.filled_by(outing.shoal.fish.size, i => i)
}

// slow/every_wind.stet tries all the other winds.
test "every fish on every reef can be landed before sunset" {
  set_time_limit(120s)
  expect_clean_sweep(each(0..reefs.all.size), each(1, 377))
}

test "so it can in the winds that once beat the pilot" {
  set_time_limit(120s)
  (which, seed) =
    each((0, 169), (0, 390), (1, 330), (2, 78), (2, 328), (2, 453), (2, 653), (2, 678), (2, 778))
  expect_clean_sweep(which, seed)
}
