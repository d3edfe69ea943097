import ./vector { up }

const struck_at = 7s

// How much silk is left after hauling for a while, between two times that count from the strike.
fn silk_after(kind: Species, time: Duration, hauls_from: Duration, hauls_until: Duration) -> F64 {
  var fight = Fight { fish: 0, species: kind, since: struck_at }
  for i in 0..time / tick.length {
    elapsed = tick.length * i + 5ms
    fight.advance(hauls_from <= elapsed < hauls_until, struck_at + elapsed)
  }

  fight.silk
}

test "a fish rests for 2 seconds from its strike, leaps for 1.3, and does so again" {
  fight = Fight { fish: 0, species: :agujon, since: struck_at }
  start = struck_at + 3.3s * each(0, 1, 11)
  expect fight.leap(start + 10ms) is none and fight.leap(start + 1.99s) is none
  expect fight.leap(start + 2.013s)?.is_near(0.01, 1e-9) == true
  expect fight.leap(start + 3.287s)?.is_near(0.99, 1e-9) == true
}

test "left alone, the silk lasts 40 seconds" {
  kind = each(Species.all)
  expect silk_after(kind, 39.99s, 0s, 0s) > 0.0 > silk_after(kind, 40.01s, 0s, 0s)
}

test "a player who lets go within 0.39 seconds of a leap loses no more silk than one who waits" {
  kind = each(Species.all)
  expect silk_after(kind, 4s, 0s, 2.39s) == silk_after(kind, 4s, 0s, 0s)
  expect silk_after(kind, 4s, 0s, 2.40s) < silk_after(kind, 4s, 0s, 0s)
}

test "a larger fish tears more silk in half a second of being hauled as it leaps" {
  (kind, torn) = each((Species.keeltail, 0.125), (Species.agujon, 0.3), (Species.houndfish, 0.45))
  expect silk_after(kind, 4s, 2.5s, 3s).is_near(0.9 - torn, 1e-9)
}

test "a fish swims away from the canoe, and much harder while it leaps" {
  fight = Fight { fish: 0, species: :agujon, since: 0s }
  away = polar(F64(each(0..6)), 30.0) + up(1.0)
  for tenths in 0..66 {
    now = 100ms * tenths + 50ms
    thrust = fight.thrust(away, now)
    expect thrust.direction().dot(away.direction()) > 0.65 and thrust.z == 0.0
    expect thrust.length().is_near(if tenths % 33 < 20 { 1.0 } else { 9.0 }, 1e-9)
  }
}
