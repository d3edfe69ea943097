fn fix_at(time: Duration, along: F64, gait: Gait) -> Fix {
  kite = Vector { x: 3.0, y: 4.0, z: 12.0 } * along
  Fix { time, canoe: Vector { x: along }, kite, lure: Vector { y: along * 2.0 }, gait }
}

const there_and_back = [
  fix_at(0s, 0.0, :sinking),
  fix_at(1s, 10.0, :skipping),
  fix_at(2s, 20.0, :skipping),
  fix_at(3s, 10.0, :flying),
  fix_at(3.5s, 0.0, :skipping),
]

expect Traveler.all.map(traveler => traveler.meters(there_and_back)) == [40, 200, 80]
expect spells(there_and_back).map(spell => spell.length) == [2s, 1s, 500ms]
expect Gait.all.map(gait => time_spent(there_and_back, gait)) == [0s, 2.5s, 1s, 0s]
expect spells(there_and_back[..1]).is_empty() and Traveler.kite.meters(there_and_back[..1]) == 0

test "the chart is only as much larger than the reef as the paths need" {
  expect bounds_for(there_and_back) == reef.bounds
  expect bounds_for([fix_at(0s, 60.0, :flying)])
    == Bounds { ..reef.bounds, east: 184.0, south: 244.0 }
}
