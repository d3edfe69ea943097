// One afternoon's fishing. This ties the other rules together, a tick at a time.
import ./canoe { Canoe }
import ./fight { Fight }
import ./fish { Fish }
import ./lure { Gait }
import ./reef { Disc, Pool, Reef }
import ./rig { Reel, Rig }
import ./shoal { Landing, Shoal }
import ./tick
import ./vector { Vector }
import ./wind { Wind }

pub const daylight = 6m
pub const fix_interval = 250ms
const first_line_out = 28.0
const landing_reach = 9.0

pub data Input { paddle: Vector = Vector {}, reel: Reel = :hold }

// Where the three were at one time, for the chart and the ghost. `heading` is the canoe's.
pub data Fix {
  time: Duration,
  canoe: Vector,
  kite: Vector,
  lure: Vector,
  gait: Gait,
  heading: F64 = 0.0,
}

pub type Happening =
  | skip
  | strike(fish: Int)
  | landing(fish: Int)
  | escape(fish: Int)
  | scare(pool: Int)

pub data Event { what: Happening, place: Vector, time: Duration }

pub type Ending = sunset | fished_out | went_home

pub type Trip {
  pub readonly reef: Reef,
  pub readonly seed: Int,
  pub readonly wind: Wind,
  pub readonly canoe: Canoe,
  pub readonly rig: Rig,
  pub readonly shoal: Shoal,
  pub readonly fight: Fight? = none,
  pub readonly time: Duration = 0s,
  pub readonly ending: Ending? = none,
  pub readonly track: List<Fix> = [],
  pub readonly events: List<Event> = [],
}
  // The fight is with the one fish that's hooked, and no fish is hooked without a fight.
  claim if @fight is some(fight) {
    0 <= fight.fish < @shoal.fish.size and fight.species == @shoal.fish[fight.fish].species
  }
  claim every i, one in @shoal.fish { (one.state == :hooked) == (@fight?.fish == i) }
  // Only a tick moves the canoe, the kite or the lure.
  claim every pub method except [advance] {
    identical(@canoe, old @canoe) and identical(@rig, old @rig)
  }

// The seed sets the gusts and the weights of the fish.
pub fn Trip.new(reef: Reef, seed: Int) -> Trip {
  wind = Wind { ..reef.wind, head_start: F64(seed % 1000) }
  canoe = Canoe(reef)
  rig = Rig(canoe.hand().position, wind, first_line_out)
  var trip = Trip { reef, seed, wind, canoe, rig, shoal: Shoal(reef, seed) }
  trip.track.push(trip.fix())
  trip
}

pub fn Trip.fix(self) -> Fix {
  Fix {
    time: @time,
    canoe: @canoe.body.position,
    kite: @rig.kite.position,
    lure: @rig.lure.body.position,
    gait: @rig.lure.gait,
    heading: @canoe.heading,
  }
}

pub fn Trip.lure_distance(self) -> F64 { @canoe.body.position.distance_to(@rig.lure.body.position) }

pub fn Trip.events_after(self, time: Duration) -> [Event] {
  @events[@events.partition_point(event => event.time <= time)..]
}

pub fn Trip.advance(edit self, input: Input) {
  claim if old @ending is not none { identical(self, old self) }

  // No fish comes or goes, and one that has been landed, scared or lost stays so.
  claim @shoal.fish.size == old @shoal.fish.size
  claim every i, was in old @shoal.fish { shoal.may_become(was, @shoal.fish[i]) }

  // The fish on the line is landed exactly when it's within 9 m, and nothing else joins the catch.
  // Until then the fight goes on for as long as the silk holds.
  spec is_under_way = old @ending is none
  claim if is_under_way and old @fight is some(fight) {
    played = after_tick(fight, input.reel == :haul_in, @time)
    if @canoe.body.position.distance_to(@rig.lure.body.position) <= 9.0 {
      @fight is none
        and @shoal.landings == old @shoal.landings + [Landing { fish: fight.fish, time: @time }]
    } else if played.silk <= 0.0 {
      @fight is none
        and @shoal.landings == old @shoal.landings
        and @shoal.fish[fight.fish].state == :gone
    } else {
      identical(@fight, some(played)) and @shoal.landings == old @shoal.landings
    }
  } else {
    @shoal.landings == old @shoal.landings
  }

  // A fight begins only with a fish that has decided to strike, and does whenever one is in reach.
  claim if is_under_way and old @fight is none {
    (bait, boat) = (@rig.lure, @canoe.body.position)
    if @fight is some(fight) {
      one = Fish { ..@shoal.fish[fight.fish], state: (old @shoal.fish)[fight.fish].state }
      one.will_strike(bait, boat)
        and one.can_reach(bait)
        and fight.silk == 1.0
        and fight.since == @time
    } else {
      every one in @shoal.fish { not (one.will_strike(bait, boat) and one.can_reach(bait)) }
    }
  }

  // A free fish chases exactly when the lure is skipping in its pool.
  claim every one in @shoal.fish {
    is_tempted = @rig.lure.gait == :skipping and one.home.has(@rig.lure.body.position)
    if is_under_way and one.is_free() { (one.state == :chasing) == is_tempted }
  }

  // The skips that a fish goes by are from the last 8 seconds of this trip.
  claim if is_under_way {
    every skip in @rig.lure.skips { @time - skip.time <= 8s }
  }

  // A free fish flees exactly when the canoe disturbs its pool.
  claim every i, was in old @shoal.fish {
    if is_under_way and was.is_free() {
      (@shoal.fish[i].state == :gone) == is_disturbed(was.home, @reef.pools, @canoe)
    }
  }

  // The trip ends when six minutes are up, and no sooner while there's a fish to catch.
  claim if is_under_way {
    @time == old @time + 10ms
      and if @time >= 6m {
        @ending == :sunset
      } else {
        @ending is none
          or (@ending == :fished_out and every one in @shoal.fish { one.state is :landed | :gone })
      }
  }

  // The canoe and the rig each step from where they were, and are left where that puts them.
  claim before Canoe.advance(boat, _, _, _) { identical(boat, old @canoe) }
  claim before Rig.advance(tackle, _, _, _, _) {
    identical(tackle.kite, old @rig.kite) and identical(tackle.lure, old @rig.lure)
  }

  claim if is_under_way {
    last Canoe.advance(boat, _, _, _) returned _ and identical(@canoe, boat)
  }

  claim if is_under_way {
    last Rig.advance(tackle, _, _, _, _) returned _ and identical(@rig, tackle)
  }

  if @ending is not none { return }
  @time += tick.length
  @rig.reel(input.reel)
  @move(input.paddle)
  @scare_pools()
  @shoal.swim(@rig.lure, @canoe.body.position, @time)
  if @fight is none { @watch_for_strike() } else { @play_fish(input.reel) }

  if @time.round_down(fix_interval) == @time { @track.push(@fix()) }
  if @time >= daylight { @end(:sunset) }
  if @is_fished_out() { @end(:fished_out) }
}

pub fn Trip.end(edit self, ending: Ending) {
  // The first ending stands, and a fish that's still on the line doesn't join the catch.
  claim @ending == (old @ending else ending)
  claim identical(self, Trip { ..old self, ending: @ending, track: @track })

  if @ending is not none { return }
  @ending = ending
  if @track.last()?.time != @time { @track.push(@fix()) }
}

fn Trip.move(edit self, paddle: Vector) {
  // The kite line draws the canoe toward the kite, and its other end is in the fisher's hand.
  claim before Canoe.advance(boat, _, pull, _) {
    (old @rig).kite_line().could_give(pull, boat.hand().position, old @rig.kite.position)
  }

  claim last Rig.advance(_, hand, _, _, _) returned _ and identical(hand, @canoe.hand())

  // No push can be passed off as paddling or as wind, or be given before those two steps.
  claim before Canoe.advance(boat, stroke, _, _) {
    identical(boat, old @canoe) and identical(stroke, paddle)
  }

  claim before Rig.advance(rig, _, wind, _, _) {
    identical(rig, old @rig) and identical(wind, old @wind)
  }

  away = @rig.lure.body.position - @canoe.body.position
  @canoe.advance(paddle, @rig.kite_line().pull(@canoe.hand(), @rig.kite), @reef)
  @rig.advance(@canoe.hand(), @wind, @time, fish_thrust: @fight?.thrust(away, @time))

  // The lure bounces over an island too, but makes no splash there.
  if @rig.lure.skips.last()?.time == @time and not @reef.is_land(@rig.lure.body.position) {
    @note_at_lure(:skip)
  }
}

fn Trip.scare_pools(edit self) {
  // No fish is left to catch in water that the canoe is disturbing.
  claim every pool in @reef.pools {
    if @canoe.disturbs(pool.water) { @shoal.left_in(pool.water) == 0 }
  }

  // Those fish are gone, and no others are touched.
  claim @shoal.fish.size == old @shoal.fish.size
  claim every j, was in old @shoal.fish {
    identical(@shoal.fish[j], after_scares(was, @reef.pools, @canoe))
  }

  for i, pool in @reef.pools {
    invariant every j, was in old @shoal.fish {
      identical(@shoal.fish[j], after_scares(was, @reef.pools[..i], @canoe))
    }

    if @canoe.disturbs(pool.water) and @shoal.left_in(pool.water) > 0 {
      @shoal.scare(pool.water)
      @events.push(Event { what: :scare(i), place: pool.water.center, time: @time })
    }
  }
}

spec fn after_scares(one: Fish, pools: [Pool], boat: Canoe) -> Fish {
  if one.is_free() and is_disturbed(one.home, pools, boat) {
    Fish { ..one, state: :gone }
  } else {
    one
  }
}

spec fn is_disturbed(home: Disc, pools: [Pool], boat: Canoe) -> Bool {
  any pool in pools { pool.water == home and boat.disturbs(pool.water) }
}

fn Trip.watch_for_strike(edit self) {
  proved require @fight is none
  claim if @fight is some(begun) {
    one = (old @shoal).fish[begun.fish]
    one.will_strike(@rig.lure, @canoe.body.position) and one.can_reach(@rig.lure)
  }

  fish = @shoal.strike(@rig.lure, @canoe.body.position) else return
  @fight = Fight { fish, species: @shoal.fish[fish].species, since: @time }
  @note_at_lure(:strike(fish))
}

fn Trip.play_fish(edit self, reel: Reel) {
  fight = after_tick(@fight else return, reel == :haul_in, @time)
  if @lure_distance() <= landing_reach {
    @shoal.land(fight.fish, @time)
    @fight = none
    @note_at_lure(:landing(fight.fish))
  } else if fight.silk <= 0.0 {
    @shoal.lose(fight.fish, @rig.lure.body.position)
    @fight = none
    @note_at_lure(:escape(fight.fish))
  } else {
    @fight = fight
  }
}

fn after_tick(take fight: Fight, is_hauling: Bool, now: Duration) -> Fight {
  fight.advance(is_hauling, now)
  fight
}

// The trip goes on for a moment after the last fish, so that the player sees what became of it.
fn Trip.is_fished_out(self) -> Bool {
  if @fight is not none or @shoal.fish.any(fish => fish.is_free()) { return false }
  @events_after(@time - 2s).all(event => event.what == :skip)
}

fn Trip.note_at_lure(edit self, what: Happening) {
  @events.push(Event { what, place: @rig.lure.body.position.level(), time: @time })
}
