const line = Line { length: 4.0, stiffness: 10.0, damping: 2.0 }
const hand = Body { position: Vector {} }

test "a stretched line pulls each end toward the other, equally" {
  kite = Body { position: Vector { x: 3.0, z: 4.0 } }
  expect line.pull(hand, kite) == Vector { x: 6.0, z: 8.0 }
  expect line.pull(kite, hand) == Vector { x: -6.0, z: -8.0 }
  expect line.slack(hand.position, kite.position) == 0.0
}

test "a slack line does nothing, however fast its ends are parting" {
  kite = Body { position: Vector { x: 3.0 }, velocity: Vector { x: 50.0 } }
  expect line.pull(hand, kite) == Vector {}
  expect line.slack(hand.position, kite.position) == 1.0
}

test "a stretched line doesn't push back at an end that rushes in" {
  kite = Body { position: Vector { x: 5.0 }, velocity: Vector { x: -50.0 } }
  expect line.pull(kite, hand) == Vector {}
}

test "two ends in the same place feel nothing" { expect line.pull(hand, hand) == Vector {} }
