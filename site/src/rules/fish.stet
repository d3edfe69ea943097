// One needlefish: how it swims, and how it decides to strike.
import ./line { Body }
import ./lure { Lure }
import ./reef { Disc }
import ./species { Species }
import ./tick
import ./vector { Vector, polar }

const bite_reach = 1.0

pub type State = cruising | chasing | hooked | landed | gone

pub data Fish {
  species: Species,
  grams: Int,
  home: Disc,
  body: Body,
  // This sets it apart from the others in its pool, as they circle.
  phase: F64 = 0.0,
  state: State = :cruising,
}

pub fn Fish.is_free(self) -> Bool { @state is :cruising | :chasing }

// A fish knows only of the recent skips in its own pool.
pub fn Fish.skips_seen(self, bait: Lure) -> Int { bait.skips.count(skip => @home.has(skip.place)) }

// The canoe has to keep away from the fish and from the lure, so the nearer of the two counts.
pub fn Fish.room_from(self, canoe: Vector, bait: Lure) -> F64 {
  min(canoe.distance_to(@body.position), canoe.distance_to(bait.body.position))
}

pub fn Fish.will_strike(self, bait: Lure, canoe: Vector) -> Bool {
  spec skips = bait.skips.count(skip => @home.has(skip.place))
  spec is_far = canoe.distance_to(@body.position) >= @species.wariness
    and canoe.distance_to(bait.body.position) >= @species.wariness
  claim result == (@is_free() and skips >= @species.skips_wanted and is_far)

  // Whatever the table of species says, no fish takes a dead lure, or one that's beside the boat.
  claim if result {
    bait.gait == :skipping and canoe.distance_to(bait.body.position) >= 20.0
  }

  @is_free()
    and @skips_seen(bait) >= @species.skips_wanted
    and @room_from(canoe, bait) >= @species.wariness
}

pub fn Fish.can_reach(self, bait: Lure) -> Bool {
  @body.position.distance_to(bait.body.position) <= bite_reach
}

pub fn Fish.swim(edit self, bait: Lure, canoe: Vector, now: Duration) {
  claim if old @is_free() { @is_free() } else { @state == old @state }
  claim (@state == :chasing)
    == (old @is_free() and bait.gait == :skipping and @home.has(bait.body.position))

  if @is_free() {
    is_tempted = bait.gait == :skipping and @home.has(bait.body.position)
    @state = if is_tempted { :chasing } else { :cruising }
  }

  velocity = @wanted_velocity(bait, canoe, now) else return
  @body.accelerate((velocity - @body.velocity) * 4.0, tick.seconds)
}

fn Fish.wanted_velocity(self, bait: Lure, canoe: Vector, now: Duration) -> Vector? {
  turn = now.float_seconds() * 0.4 + @phase
  to_lure = bait.body.position.level() - @body.position
  match @state {
    :cruising => (@home.center + polar(turn, @home.radius * 0.6) - @body.position).at_most(2.5)
    :chasing if @will_strike(bait, canoe) => to_lure.direction() * 11.0
    :chasing => ((to_lure + polar(turn * 2.0 - @phase, 2.6)) * 1.5).at_most(5.0)
    :gone if @home.gap_to(@body.position) < 60.0 => (@body.position - canoe).direction() * 12.0
    else => none
  }
}
