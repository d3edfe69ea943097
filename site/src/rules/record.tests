import ../helpers { piloted }
import ./reefs
import ./trip { Input }

test "a record has the whole of trip A" {
  outing = piloted().outing
  whole = Record(outing)
  expect whole.seed == 3 and whole.length() == 305.03s and whole.track == outing.track
  expect whole.prizes.size == 9 and whole.grams() == 15_300 and whole.prizes[8].time == 303.03s
  expect whole.prizes[..3].map(prize => (prize.grams, prize.time))
    == [(500, 26.55s), (500, 52.72s), (500, 84.72s)]
  for i, pool in [0, 0, 1, 1, 2, 2, 3, 3, 4] {
    expect outing.reef.pools[pool].water.gap_to(whole.prizes[i].struck_at) < 1.0
  }
}

test "a record of a trip that's under way ends at the tick when it was made" {
  outing = piloted(until: 52.72s).outing
  part = Record(outing)
  expect part.grams() == 1000 and part.track == outing.track + [outing.fix()]
}

test "a record says which pools were scared" {
  var outing = Trip(reefs.all[2], 1)
  while outing.time < 14s { outing.advance(Input { paddle: Vector { x: 1.0, y: 0.25 } }) }
  expect Record(outing).scared == [0] and Record(outing).escapes == 0
}
