import ./reefs

fn whole_trip(which: Int, seed: Int) -> Trip {
  var outing = Trip(reefs.all[which], seed)
  while outing.ending is none { outing.advance(steer(outing)) }
  outing
}

test "every fish on every reef can be landed before sunset" {
  set_time_limit(120s)
  outing = whole_trip(each(0..reefs.all.size), each(1, 377))
  expect outing.ending == :fished_out
  landed = outing.shoal.landings.map(landing => landing.fish)
  expect landed.sorted() == List.filled_by(outing.shoal.fish.size, i => i)
}
