import ./pilot
import ./reefs
import ./vector { polar }

fn Trip.was_scared(self, pool: Int) -> Bool { @events.any(event => event.what == :scare(pool)) }

const lagoon = reefs.all[0]

fn Trip.run(edit self, time: Duration, input: Input = Input {}) {
  for _ in 0..time / tick.length { @advance(input) }
}

// A trip in a steady wind, with the canoe placed so that the lure comes down in a pool.
fn upwind_of(pool: Int, line_out: F64, meters: F64 = 36.0) -> Trip {
  var trip = Trip(Reef { ..lagoon, wind: Wind {} }, 1)
  trip.canoe.body.position = lagoon.pools[pool].water.center - polar(0.0, meters)
  trip.rig = Rig(trip.canoe.hand().position, trip.wind, line_out)
  trip
}

fn with_agujon_on() -> Trip {
  var trip = upwind_of(2, 38.0)
  while trip.fight is none and trip.time < 20s { trip.advance(Input {}) }
  expect trip.fight?.species == :agujon
  trip
}

fn Trip.story(self) -> List<Happening> {
  @events.map(event => event.what).filter(what => what != :skip)
}

test "a fish that's hauled between its leaps is landed" {
  var trip = with_agujon_on()
  fish = trip.fight?.fish else panic("no fish")
  while trip.fight is some(fight) {
    trip.advance(Input { reel: if fight.leap(trip.time) is none { :haul_in } else { :hold } })
  }

  trip.run(5s)
  expect trip.story() == [:strike(fish), :landing(fish)]
  expect trip.shoal.landings.map(landing => landing.fish) == [fish]
  expect trip.rig.lure.gait != :taken
}

test "a fish is landed at the first tick that it's within 9 m of the canoe" {
  var trip = with_agujon_on()
  while trip.fight is some(fight) {
    expect trip.lure_distance() > 9.0
    trip.advance(Input { reel: if fight.leap(trip.time) is none { :haul_in } else { :hold } })
  }

  expect trip.shoal.landings.size == 1 and 8.9 < trip.lure_distance() <= 9.0
}

test "a fish that has torn free isn't hooked again, though the lure goes on skipping in its pool" {
  var trip = with_agujon_on()
  fish = trip.fight?.fish else panic("no fish")

  // Each fish is left on the line until the silk wears through, with the canoe put back in place.
  while trip.ending is none {
    trip.canoe.body = upwind_of(2, 38.0).canoe.body
    trip.run(1s)
  }

  other = if fish == 4 { 5 } else { 4 }
  expect trip.story() == [:strike(fish), :escape(fish), :strike(other), :escape(other)]
}

test "a fish on the line tows the lure away from the canoe, and leaves from where it tears free" {
  var trip = with_agujon_on()
  (fish, at_strike) = (trip.fight?.fish else panic("no fish"), trip.lure_distance())
  trip.run(3.3s)
  expect trip.lure_distance() > at_strike + 1.0
  while trip.fight is not none { trip.advance(Input {}) }
  expect trip.shoal.fish[fish].body.position == trip.fix().lure
}

test "a fish that's still on the line when the player heads home isn't counted" {
  var trip = with_agujon_on()
  trip.end(:went_home)
  trip.run(30s, input: Input { reel: :haul_in })
  expect trip.ending == :went_home and trip.shoal.grams_landed() == 0
}

test "a fish tears free if it's hauled through its leaps, or left too long" {
  var trip = with_agujon_on()
  fish = trip.fight?.fish else panic("no fish")
  reel = each(Reel.haul_in, Reel.hold)
  while trip.fight is not none { trip.advance(Input { reel }) }
  expect trip.story() == [:strike(fish), :escape(fish)] and trip.shoal.landings.is_empty()
}

test "a stretched kite line draws the canoe toward the kite, and a slack one leaves it be" {
  wind = Wind { angle: F64(each(0..6)) }
  (line_out, is_taut) = each((28.0, true), (12.0, false))
  var trip = Trip(Reef { ..lagoon, wind }, 1)
  hand = trip.canoe.hand().position

  // A long kite line starts stretched by 8.46%, and tows the canoe with 92% of its tension of
  // 11.85.
  trip.rig = Rig(hand, wind, line_out)
  to_kite = trip.rig.kite.position - hand
  expect (to_kite.length() > trip.rig.kite_line().length) == is_taut
  trip.advance(Input {})
  wanted = polar(wind.angle, if is_taut { 0.001092 } else { 0.0 })
  expect (trip.canoe.body.velocity - wanted).length() < 1e-6
}

test "with a fish on, line that's let out goes slack and doesn't lift the kite" {
  var trip = Trip(lagoon, 3)
  while trip.fight is none { trip.advance(pilot.steer(trip)) }
  expect trip.time == 15.24s

  var slack_ticks = 0
  for _ in 0..300 {
    trip.advance(Input { paddle: Vector { x: 1.0 }, reel: :let_out })
    slack = trip.rig.kite_line().slack(trip.canoe.hand().position, trip.rig.kite.position)
    if slack > 0.0 { slack_ticks += 1 }
  }

  expect trip.fight is not none
  expect trip.rig.kite.position.z.is_near(18.54, 0.005)
  expect slack_ticks == 117
}

test "nothing strikes at a lure that sinks or flies over the pool" {
  (line_out, meters, gait) = each((30.0, 21.0, Gait.sinking), (50.0, 42.0, Gait.flying))
  var trip = upwind_of(2, line_out, meters: meters)
  trip.run(30s)
  expect lagoon.pools[2].water.has(trip.fix().lure) and trip.fix().gait == gait
  expect trip.story().is_empty()
}

test "paddling up to a pool scares it, once" {
  var trip = upwind_of(2, 10.0)
  trip.run(2s, input: Input { paddle: polar(0.0, 1.0) })
  expect not trip.was_scared(2)
  trip.run(6s, input: Input { paddle: polar(0.0, 1.0) })
  expect trip.story() == [:scare(2)] and trip.shoal.left_in(lagoon.pools[2].water) == 0
}

test "the trip ends soon after the last fish has gone" {
  var trip = Trip(Reef { ..lagoon, pools: [lagoon.pools[2]] }, 1)
  trip.canoe.body.position = lagoon.pools[2].water.center
  trip.run(1.9s)
  expect trip.ending is none
  trip.run(0.2s)
  expect trip.ending == :fished_out and trip.track.last() == trip.fix()
}

test "the trip ends at sunset, with four fixes for each second" {
  var trip = Trip(lagoon, 1)
  trip.run(7m)
  trip.end(:went_home)
  expect trip.ending == :sunset and trip.time == 6m and trip.track.size == 1441
}

// slow/every_wind.stet relies on there being no more than these.
test "a seed chooses one of a thousand winds" {
  winds = List.filled_by(1000, seed => Trip(lagoon, seed).wind)
  expect Set.of(winds.map(wind => "{wind.at(Vector {}, 0s).x}")).size == 1000
  expect Trip(lagoon, 999_377).wind == winds[377]
}

test "the lure splashes on water, and not on an island" {
  var trip = upwind_of(2, 38.0)
  is_over_land = each(false, true)
  if is_over_land { trip.reef.islands = [reef.disc(26.0, 8.0, 20.0)] }
  trip.run(4s)
  expect trip.events.is_empty() == is_over_land
}

test "a houndfish follows the best of lures, and won't strike with the canoe too near" {
  var trip = upwind_of(2, 35.0, meters: 32.0)
  trip.reef.pools[2].fish = [:houndfish]
  trip.shoal = Shoal(trip.reef, 1)
  trip.run(25s)
  houndfish = trip.shoal.fish[4]
  expect houndfish.state == :chasing and houndfish.skips_seen(trip.rig.lure) >= 8
  expect trip.story().is_empty()
}

type Seconds = Int where 1 <= it <= 30
type Seed = Int where 0 <= it < 1_000_000

// A spell of the pilot's play, or of holding any controls at all.
type Whim = fish_well(Seconds) | hold(east: i8, south: i8, reel: Reel, seconds: Seconds)

test "however it's played from the first strike, the rig stays sane and the story matches the fish" (
  seed: Seed,
  whims: [Whim; 4],
) {
  set_time_limit(120s)
  var trip = Trip(reefs.all[seed % 3], seed)
  while trip.fight is none and trip.time < 1m { trip.advance(pilot.steer(trip)) }
  expect trip.fight is not none
  for whim in whims {
    match whim {
      :fish_well(seconds) => trip.run_checked(1s * seconds, pilot.steer)
      :hold(east, south, reel, seconds) => {
        paddle = Vector { x: F64(east), y: F64(south) } / 16.0
        trip.run_checked(1s * seconds, _ => Input { paddle, reel })
      }
    }

    expect_story_to_match(trip)
  }
}

// The claims about forces say little of a number that's infinite or NaN. None passes these.
fn Trip.run_checked(edit self, time: Duration, player: fn(Trip) -> Input) {
  for _ in 0..time / 100ms {
    @run(100ms, input: player(self))
    now = @fix()
    expect @reef.channels().any(water => water.gap_to(now.canoe) < -1.9) and now.canoe.z == 0.0
    expect now.kite.z >= 0.0 and now.lure.z >= -1.5 and 7.0 <= @rig.line_out <= 70.0

    // Both lines are springy. Hauling while paddling into a gust stretches the kite line by a
    // third, and a fish that's hauled as it leaps can double the lure line.
    expect (now.kite - now.canoe).length() < @rig.kite_line().length * 1.5 + 2.0
    expect (now.lure - now.kite).length() < 11.0 * 3.0
    expect @canoe.body.velocity.length() < 6.0 and 4.9 < @canoe.noise < 16.1
  }
}

// The advice, the notes and the chart all go by the events, and no claim covers those.
fn expect_story_to_match(trip: Trip) {
  for i, one in trip.shoal.fish {
    pool = trip.reef.pools.find_where(it => it.water == one.home) else panic("no pool")
    own = trip.story()
      .filter(what => what == :strike(i) or what == :landing(i) or what == :escape(i))
    expect match one.state {
      :cruising | :chasing => own.is_empty() and not trip.was_scared(pool)
      :hooked => own == [:strike(i)]
      :landed => own == [:strike(i), :landing(i)]
      :gone => own == [:strike(i), :escape(i)] or (own.is_empty() and trip.was_scared(pool))
    }
  }

  times = trip.events.map(event => event.time)
  expect times == times.sorted()
}
