test "a key that's let go with Option down stops hauling, though a Mac has renamed it" {
  var held = Holds()
  expect held.press_key(KeyEvent { key: "z", code: "KeyZ" }) and held.reel() == :haul_in
  held.release(holder_of(KeyEvent { key: "Ω", code: "KeyZ", alt: true }))
  expect held.reel() == :hold
}
