test "a key that's let go with Option down stops hauling, though a Mac has renamed it" {
  var held = Holds()
  expect held.press_key(KeyEvent { key: "z", code: "KeyZ" }) and held.reel() == :haul_in
  held.release(holder_of(KeyEvent { key: "Ω", code: "KeyZ", alt: true }))
  expect held.reel() == :hold
}

test "two keys for one control hold it until both are let go" {
  var held = Holds()
  (letter, arrow) =
    (KeyEvent { key: "W", code: "KeyW" }, KeyEvent { key: "ArrowUp", code: "ArrowUp" })
  expect held.press_key(letter) and held.press_key(arrow)
  held.release(holder_of(letter))
  expect held.way() == Vector { y: -1.0 }
  held.release(holder_of(arrow))
  expect held.way() == Vector {}
}

test "the newest finger on the water steers, and one that's only hovering doesn't" {
  var held = Holds()
  for id in 1..=3 { held.press(:pointer(id), :water(Vector { x: F64(id) })) }
  held.release(:pointer(1))
  held.drag(2, Vector { x: 20.0 })
  held.drag(4, Vector { x: 40.0 })
  expect held.pixel() == Vector { x: 3.0 }
  held.release(:pointer(3))
  expect held.pixel() == Vector { x: 20.0 }
}
