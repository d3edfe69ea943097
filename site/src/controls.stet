// What the player is holding down: keys, a pointer on the water, and the reel's buttons.
import ./draw/camera
import ./rules/rig { Reel }
import ./rules/trip { Input, Trip }
import ./rules/vector { Vector }

// A pointer this many meters from the canoe asks for the hardest paddling.
const full_effort_distance = 12.0

type Control = north | south | west | east | haul_in | let_out

table control_for(key: Str) -> Control? {
  "arrowup" or "w"    => :north
  "arrowdown" or "s"  => :south
  "arrowleft" or "a"  => :west
  "arrowright" or "d" => :east
  "z" or "q"          => :haul_in
  "x" or "e"          => :let_out
  else                => none
}

type Touch { id: Int, pixel: Vector }

var keys = Set<Text>()
var touch: Touch? = none
var pressed_button = Reel.hold

pub live reel: Reel = match (is_held(:haul_in), is_held(:let_out)) {
  (true, false) => :haul_in
  (false, true) => :let_out
  else => @pressed_button
}

pub fn input_for(outing: Trip) -> Input {
  by_keys = Vector { x: axis(:west, :east), y: axis(:north, :south) }
  Input { paddle: if by_keys == Vector {} { toward_touch(outing) } else { by_keys }, reel: @reel }
}

fn is_held(control: Control) -> Bool { @keys.any(key => control_for(key) == control) }

fn axis(backward: Control, forward: Control) -> F64 {
  F64(Int(is_held(forward)) - Int(is_held(backward)))
}

fn toward_touch(outing: Trip) -> Vector {
  held = @touch else return Vector {}
  (camera.in_window(outing).water_at(held.pixel) - outing.canoe.body.position)
    / full_effort_distance
}

pub fn press_key(event: KeyEvent) {
  // A Mac doesn't report a key that's let go while Command is down.
  if event.meta { @keys.clear() }

  key = event.key.lower_ascii()
  if control_for(key) is none or event.ctrl or event.meta or event.alt { return }
  event.prevent_default()
  @keys.add(key)
}

pub fn release_key(event: KeyEvent) { @keys.swap_remove(event.key.lower_ascii()) }

pub fn press_water(event: PointerEvent) {
  if event.button == 0 {
    @touch = Touch { id: event.id, pixel: Vector { x: event.x, y: event.y } }
  }
}

pub fn drag_water(event: PointerEvent) {
  if edit @touch is some(held) and held.id == event.id {
    held.pixel = Vector { x: event.x, y: event.y }
  }
}

pub fn release_water(event: PointerEvent) {
  if @touch?.id == event.id { @touch = none }
}

pub fn press_button(button: Reel) { @pressed_button = button }

pub fn release_button(button: Reel) {
  if @pressed_button == button { @pressed_button = :hold }
}

pub fn release_all() {
  @keys.clear()
  @touch = none
  @pressed_button = :hold
}
