// The state of the page, and the loop that moves it on.
import ./bests { Standing }
import ./controls
import ./rules/credit { Credit }
import ./rules/ghost
import ./rules/pilot
import ./rules/record { Record, Score }
import ./rules/reef { Reef }
import ./rules/reefs
import ./rules/tick
import ./rules/trip { Trip }
import ./script { Script }
import ./sound
import ./tune

// A slow frame counts for no more than this, so a stall can't wreck a trip.
const longest_frame_ms = 250.0
const tick_ms = F64(tick.length.ms())

// While the player is ashore, the trip is the pilot's.
pub type Phase = ashore | fishing | paused | home

pub var phase = Phase.ashore
pub var waters = reefs.all[0]
pub var trip = Trip(reefs.all[0], 1)

// The way that the reel is being worked, by whoever is in charge.
pub live reel = if controls.is_piloted and @phase == :fishing {
  pilot.steer(@trip).reel
} else {
  controls.reel
}

// The best trip as it was when this race began, whatever becomes of the best.
pub var rival: Record? = none
pub live ghost_now = ghost.at(try @rival, @trip.time)

// A race has its ghost's reef, wind and fish, and the pilot has no ghost.
tested claim if @rival is some(rival) {
  @phase != :ashore and rival.reef_name == @trip.reef.name and rival.seed == @trip.seed
}

// The player's trip as far as its last landing, or all of it once it has ended or the pilot has
// made a move.
pub var so_far = Credit()

// What was landed before the pilot made any move.
pub live own_catch = if @so_far.is_closed and @so_far.record is some(own) {
  own.score()
} else {
  Score { grams: @trip.shoal.grams_landed(), time: @trip.shoal.landings.last()?.time else 0s }
}

// The best that this trip has set, unless it was found to have been beaten since.
var own_best: Score? = none
pub var standing = Standing.not_best

// The page can be closed after any frame, so a reef's best is never behind the player's catch.
tested claim if @phase != :ashore { bests.weight_at(@trip.reef.name) >= @own_catch.grams }

// Nor is it slower at the same weight, unless this trip couldn't be saved.
tested claim if @phase != :ashore and @standing != :not_kept and @own_catch.grams > 0 {
  best = bests.at(@trip.reef.name)
  best.grams > @own_catch.grams or (best.time() is some(time) and time <= @own_catch.time)
}

pub fn go_ashore(chosen: Reef) {
  @waters = chosen
  @trip = Trip(chosen, 1)
  @rival = none
  @so_far = Credit()
  @phase = :ashore
}

pub fn set_out(rival: Record? = none) {
  sound.wake()
  controls.reset()
  @trip = Trip(@waters, rival?.seed else Script.seed())
  @rival = rival
  @so_far = Credit()
  @own_best = none
  @standing = :not_best
  @phase = :fishing
}

pub fn pause() {
  controls.release_all()
  if @phase == :fishing { @phase = :paused }
}

pub fn resume() {
  if @phase == :paused { @phase = :fishing }
}

pub fn head_home() {
  @trip.end(:went_home)
  come_home()
}

// Since the last landing, another tab may have beaten the catch, or full storage may have room.
fn come_home() {
  @so_far.extend(@trip)
  offer_catch()
  @phase = :home
}

fn offer_catch() {
  outing = @so_far.record else return
  @standing = bests.offer(outing, @own_best)
  @own_best = if @standing == :not_best { none } else { outing.score() }
}

// What was saved can be damaged, or lost to another tab that saves at the same moment.
task restore_catch {
  run while @so_far.record is some(outing) and bests.is_behind(outing)
  restart on bests.weight_at(@waters.name)

  offer_catch()
}

task run_trip {
  run while @phase is :ashore | :fishing

  var last_frame = await Window.next_frame(), owed_ms = 0.0
  loop {
    now = await Window.next_frame()
    owed_ms += min(now - last_frame, longest_frame_ms)
    last_frame = now
    ticks = (owed_ms / tick_ms).to_int_clamped()
    owed_ms -= F64(ticks) * tick_ms
    if @phase == :fishing { play(ticks) } else { demonstrate(ticks) }
  }
}

fn play(ticks: Int) {
  earlier = @trip.time
  if controls.is_piloted { follow_pilot(ticks) } else { follow_player(ticks) }
  for note in tune.notes_since(@trip, earlier) { sound.play(note) }
  if @trip.ending is not none { come_home() }
}

fn follow_player(ticks: Int) {
  claim never uses pilot.steer

  for input in Script.moves(controls.input_for(@trip), @trip.time, ticks) {
    landed = @trip.shoal.landings.size
    @trip.advance(input)
    if @trip.shoal.landings.size > landed {
      @so_far.extend(@trip)
      offer_catch()
    }
  }
}

fn follow_pilot(ticks: Int) {
  // He makes no move unless he's in charge.
  proved require controls.is_piloted

  // The trip has stopped counting toward the best before he makes any move.
  claim before Trip.advance(_, _) { Credit.close called }
  claim never uses bests.offer

  for _ in 0..ticks {
    @so_far.close(@trip)
    @trip.advance(pilot.steer(@trip))
  }
}

fn demonstrate(ticks: Int) {
  // The pilot's fish aren't the player's.
  claim never uses bests.offer

  for _ in 0..ticks { @trip.advance(pilot.steer(@trip)) }
  if @trip.ending is not none { @trip = Trip(@waters, 1) }
}

// A key that's let go in another window is never reported, and the player isn't watching anyway.
task pause_when_away {
  loop {
    await Window.wait_for(["blur"])
    pause()
  }
}
