test "a key that's let go with Option down stops hauling, though a Mac has renamed it" {
  var held = Holds()
  expect held.try_key(KeyEvent { key: "z", code: "KeyZ" }) and held.reel() == :haul_in
  held.release(holder_of(KeyEvent { key: "Ω", code: "KeyZ", alt: true }))
  expect held.reel() == :hold
}

test "two keys for one control hold it until both are let go" {
  var held = Holds()
  (letter, arrow) =
    (KeyEvent { key: "W", code: "KeyW" }, KeyEvent { key: "ArrowUp", code: "ArrowUp" })
  expect held.try_key(letter) and held.try_key(arrow)
  held.release(holder_of(letter))
  expect held.way() == Vector { y: -1.0 }
  held.release(holder_of(arrow))
  expect held.way() == Vector {}
}

test "the newest finger on the water steers, and one that's only hovering doesn't" {
  var held = Holds()
  for id in 1..=3 { held.press(:pointer(id), :water(Vector { x: F64(id) })) }
  held.release(:pointer(1))
  held.drag(2, Vector { x: 20.0 })
  held.drag(4, Vector { x: 40.0 })
  expect held.pixel() == Vector { x: 3.0 }
  held.release(:pointer(3))
  expect held.pixel() == Vector { x: 20.0 }
}

const haul_key = KeyEvent { key: "z", code: "KeyZ" }
const haul_key_repeating = KeyEvent { ..haul_key, repeat: true }

test "what's let go for the pilot stays let go, even once he has stopped, until it's pressed anew" {
  var held = Holds()
  expect held.try_key(haul_key)
  held.press(:pointer(1), :water(Vector { x: 1.0 }))
  for _ in 0..2 {
    held.call_pilot()
    expect held.try_key(haul_key_repeating)
    held.drag(1, Vector { x: 2.0 })
    expect held.is_piloted and held.reel() == :hold and held.pixel() is none

    held.take_over()
    expect held.try_key(haul_key_repeating)
    held.drag(1, Vector { x: 3.0 })
    expect held.reel() == :hold and held.pixel() is none
  }

  held.call_pilot()
  expect held.try_key(haul_key) and not held.is_piloted and held.reel() == :haul_in

  // A key that's held through a pause takes hold again when it repeats.
  held.release_all()
  expect held.try_key(haul_key_repeating) and held.reel() == :haul_in
}

test "a key that neither paddles nor works the reel leaves the pilot in charge" {
  var held = Holds()
  held.call_pilot()
  other = each(
    KeyEvent { key: "m", code: "KeyM" },
    KeyEvent { ..haul_key, ctrl: true },
    KeyEvent { ..haul_key, meta: true },
  )
  expect not held.try_key(other) and held.is_piloted
}
