// What each key and each pointer is holding down, unless the pilot has the controls. Any number of
// them can be down at once.
import ./keys { Way }
import ./rules/rig { Reel }
import ./rules/vector { Vector }

pub type Holder = key(code: Text) | pointer(id: Int)
pub type Grip = paddle(Way) | reel(Reel) | water(pixel: Vector)

pub type Holds {
  // The newest hold is last.
  grips: Map<Holder, Grip> = Map(),
  // These were let go for the pilot, though they may still be down.
  dropped: Set<Holder> = Set(),
  pub readonly is_piloted: Bool = false,
}
  // The player holds nothing while the pilot fishes, and nothing but a call puts him in charge.
  claim if @is_piloted { @grips.is_empty() }
  claim every pub method except [call_pilot] {
    if @is_piloted { old @is_piloted }
  }

pub fn Holds.new() -> Holds {
  claim not result.is_piloted

  Holds {}
}

pub fn Holds.call_pilot(edit self) {
  claim @is_piloted

  for holder, _ in @grips { @dropped.add(holder) }
  @release_all()
  @is_piloted = true
}

pub fn Holds.take_over(edit self) {
  claim not @is_piloted

  @is_piloted = false
}

pub fn Holds.press(edit self, holder: Holder, grip: Grip) {
  claim not @is_piloted
  claim identical(@grips.get(holder), some(grip))
  claim every other: Holder {
    other == holder or identical(@grips.get(other), (old @grips).get(other))
  }

  @take_over()
  _ = @dropped.swap_remove(holder)
  @grips[holder] = grip
}

pub fn Holds.release(edit self, holder: Holder) {
  claim not @grips.has(holder) and @is_piloted == old @is_piloted
  claim every other: Holder {
    other == holder or identical(@grips.get(other), (old @grips).get(other))
  }

  @grips.retain((other, _) => other != holder)
}

pub fn Holds.release_all(edit self) {
  claim @grips.is_empty() and @is_piloted == old @is_piloted

  @grips = Map()
}

pub fn holder_of(event: KeyEvent) -> Holder { :key(event.code) }

// A key that comes up is the one that went down in the same place, whatever it's called by then.
pub proof fn is_known_by_its_place(down: KeyEvent, up: KeyEvent) {
  claim if up.code == down.code { holder_of(up) == holder_of(down) }
}

// Returns whether the key is one that paddles or works the reel.
pub fn Holds.try_key(edit self, event: KeyEvent) -> Bool {
  // It takes over exactly when it's one of those, and has just gone down.
  claim if old @is_piloted { @is_piloted == (event.repeat or not result) }

  // A Mac doesn't report a key that's let go while Command is down.
  if event.meta { @grips.retain((holder, _) => holder is not :key(_)) }

  grip: Grip = match keys.meaning(event) {
    some(:paddle(way)) => :paddle(way)
    some(:reel(button)) => :reel(button)
    else => return false
  }

  @hold_by_key(event, grip)
  true
}

// A key that repeats can't take over from the pilot, or take back what was let go for him.
pub fn Holds.hold_by_key(edit self, event: KeyEvent, grip: Grip) {
  claim if event.repeat and old @is_piloted { identical(self, old self) }
  claim if not event.repeat {
    not @is_piloted and identical(@grips.get(holder_of(event)), some(grip))
  }

  holder = holder_of(event)
  if not (event.repeat and (@is_piloted or @dropped.has(holder))) { @press(holder, grip) }
}

pub fn Holds.drag(edit self, id: Int, pixel: Vector) {
  claim @is_piloted == old @is_piloted

  if @grips.get(:pointer(id)) is some(:water(_)) { @press(:pointer(id), :water(pixel)) }
}

pub fn Holds.reel(self) -> Reel {
  match (@has(:reel(:haul_in)), @has(:reel(:let_out))) {
    (true, false) => :haul_in
    (false, true) => :let_out
    else => :hold
  }
}

// The way that the keys point, which is zero if none is held.
pub fn Holds.way(self) -> Vector { Vector { x: @axis(:west, :east), y: @axis(:north, :south) } }

// Where the newest pointer on the water is.
pub fn Holds.pixel(self) -> Vector? {
  @grips.values().filter_map(grip => if grip is :water(pixel) { pixel } else { none }).last()
}

// Whether a finger or the mouse is holding the water or one of the reel's buttons.
pub fn Holds.is_held_by_pointer(self) -> Bool { @grips.any((holder, _) => holder is :pointer(_)) }

fn Holds.has(self, wanted: Grip) -> Bool { @grips.any((_, grip) => grip == wanted) }

fn Holds.axis(self, backward: Way, forward: Way) -> F64 {
  F64(Int(@has(:paddle(forward))) - Int(@has(:paddle(backward))))
}
