// What the player is holding down: keys, pointers on the water, and the reel's buttons.
import ./draw/camera
import ./holds { Holds }
import ./rules/rig { Reel }
import ./rules/trip { Input, Trip }
import ./rules/vector { Vector }

// A pointer this many meters from the canoe asks for the hardest paddling.
const full_effort_distance = 12.0

var held = Holds()

pub live reel = @held.reel()
pub live is_piloted = @held.is_piloted
pub live is_held_by_pointer = @held.is_held_by_pointer()

pub fn input_for(outing: Trip) -> Input {
  by_keys = @held.way()
  Input { paddle: if by_keys == Vector {} { toward_touch(outing) } else { by_keys }, reel: @reel }
}

fn toward_touch(outing: Trip) -> Vector {
  pixel = @held.pixel() else return Vector {}
  (camera.in_window(outing).water_at(pixel) - outing.canoe.body.position) / full_effort_distance
}

// A key that paddles or works the reel is kept from the browser, which might scroll.
pub fn steer_by_key(event: KeyEvent) {
  if @held.try_key(event) { event.prevent_default() }
}

pub fn release_key(event: KeyEvent) { @held.release(holds.holder_of(event)) }

pub fn press_water(event: PointerEvent) {
  if event.button == 0 { @held.press(:pointer(event.id), :water(pixel_of(event))) }
}

pub fn drag_water(event: PointerEvent) { @held.drag(event.id, pixel_of(event)) }

fn pixel_of(event: PointerEvent) -> Vector { Vector { x: event.x, y: event.y } }

pub fn press_button(event: PointerEvent, button: Reel) {
  if event.button == 0 { @held.press(:pointer(event.id), :reel(button)) }
}

pub fn press_key_on_button(event: KeyEvent, button: Reel) {
  if event.key is " " | "Enter" { @held.hold_by_key(event, :reel(button)) }
}

pub fn release_pointer(event: PointerEvent) { @held.release(:pointer(event.id)) }

pub fn release_all() { @held.release_all() }

pub fn toggle_pilot() {
  if @held.is_piloted { @held.take_over() } else { @held.call_pilot() }
}

// The player is in charge, and holds nothing.
pub fn reset() { @held = Holds() }
