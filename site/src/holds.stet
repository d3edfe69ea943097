// What each key and each pointer is holding down. Any number of them can be down at once.
import ./rules/rig { Reel }
import ./rules/vector { Vector }

pub type Holder = key(code: Text) | pointer(id: Int)
pub type Way = north | south | west | east
pub type Grip = paddle(Way) | reel(Reel) | water(pixel: Vector)

table grip_for(key: Str) -> Grip? {
  "arrowup" or "w"    => :paddle(:north)
  "arrowdown" or "s"  => :paddle(:south)
  "arrowleft" or "a"  => :paddle(:west)
  "arrowright" or "d" => :paddle(:east)
  "z" or "q"          => :reel(:haul_in)
  "x" or "e"          => :reel(:let_out)
  else                => none
}

// The newest hold is last.
pub type Holds { grips: Map<Holder, Grip> = Map() }

pub fn Holds.new() -> Holds { Holds {} }

pub fn Holds.press(edit self, holder: Holder, grip: Grip) {
  claim identical(@grips.get(holder), some(grip))
  claim every other: Holder {
    other == holder or identical(@grips.get(other), (old @grips).get(other))
  }

  @grips[holder] = grip
}

pub fn Holds.release(edit self, holder: Holder) {
  claim not @grips.has(holder)
  claim every other: Holder {
    other == holder or identical(@grips.get(other), (old @grips).get(other))
  }

  @grips.retain((other, _) => other != holder)
}

pub fn holder_of(event: KeyEvent) -> Holder { :key(event.code) }

// A key that comes up is the one that went down in the same place, whatever it's called by then.
pub proof fn is_known_by_its_place(down: KeyEvent, up: KeyEvent) {
  claim if up.code == down.code { holder_of(up) == holder_of(down) }
}

// Returns whether the key is one of the game's.
pub fn Holds.press_key(edit self, event: KeyEvent) -> Bool {
  // A Mac doesn't report a key that's let go while Command is down.
  if event.meta { @grips.retain((holder, _) => holder is not :key(_)) }

  if event.ctrl or event.meta or event.alt { return false }
  @press(holder_of(event), grip_for(event.key.lower_ascii()) else return false)
  true
}

pub fn Holds.drag(edit self, id: Int, pixel: Vector) {
  if @grips.get(:pointer(id)) is some(:water(_)) { @press(:pointer(id), :water(pixel)) }
}

pub fn Holds.reel(self) -> Reel {
  match (@has(:reel(:haul_in)), @has(:reel(:let_out))) {
    (true, false) => :haul_in
    (false, true) => :let_out
    else => :hold
  }
}

// The way that the keys point, which is zero if none is held.
pub fn Holds.way(self) -> Vector { Vector { x: @axis(:west, :east), y: @axis(:north, :south) } }

// Where the newest pointer on the water is.
pub fn Holds.pixel(self) -> Vector? {
  @grips.values().filter_map(grip => if grip is :water(pixel) { pixel } else { none }).last()
}

fn Holds.has(self, wanted: Grip) -> Bool { @grips.any((_, grip) => grip == wanted) }

fn Holds.axis(self, backward: Way, forward: Way) -> F64 {
  F64(Int(@has(:paddle(forward))) - Int(@has(:paddle(backward))))
}
