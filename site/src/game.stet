// The state of the page, and the loop that moves it on.
import ./bests
import ./controls
import ./rules/pilot
import ./rules/reef { Reef }
import ./rules/reefs
import ./rules/tick
import ./rules/trip { Trip }
import ./script { Script }
import ./sound
import ./tune

// A slow frame counts for no more than this, so a stall can't wreck a trip.
const longest_frame_ms = 250.0
const tick_ms = F64(tick.length.ms())

// While the player is ashore, the trip is the pilot's.
pub type Phase = ashore | fishing | paused | home

pub var phase = Phase.ashore
pub var waters = reefs.all[0]
pub var trip = Trip(reefs.all[0], 1)

// The best that this trip has set, unless it was found to have been beaten since.
var own_best: Int? = none
pub live is_best_yet = @own_best is not none

// The page can be closed after any frame, so a reef's best is never behind the player's catch.
tested claim if @phase != :ashore {
  bests.grams_at(@trip.reef.name) >= @trip.shoal.grams_landed()
}

pub fn go_ashore(chosen: Reef) {
  @waters = chosen
  @trip = Trip(chosen, 1)
  @phase = :ashore
}

pub fn set_out() {
  sound.wake()
  controls.release_all()
  @trip = Trip(@waters, Script.seed())
  @own_best = none
  @phase = :fishing
}

pub fn pause() {
  controls.release_all()
  if @phase == :fishing { @phase = :paused }
}

pub fn resume() {
  if @phase == :paused { @phase = :fishing }
}

pub fn head_home() {
  @trip.end(:went_home)
  come_home()
}

// Since the last landing, another tab may have beaten the catch, or full storage may have room.
fn come_home() {
  offer_catch()
  @phase = :home
}

fn offer_catch() {
  grams = @trip.shoal.grams_landed()
  @own_best = if bests.offer(@waters.name, grams, @own_best) { grams } else { none }
}

// What was saved can be damaged, or lost to another tab that saves at the same moment.
task restore_catch {
  run while @phase != :ashore and bests.grams_at(@waters.name) < @trip.shoal.grams_landed()

  offer_catch()
}

task run_trip {
  run while @phase is :ashore | :fishing

  var last_frame = await Window.next_frame(), owed_ms = 0.0
  loop {
    now = await Window.next_frame()
    owed_ms += min(now - last_frame, longest_frame_ms)
    last_frame = now
    ticks = (owed_ms / tick_ms).to_int_clamped()
    owed_ms -= F64(ticks) * tick_ms
    if @phase == :fishing { play(ticks) } else { demonstrate(ticks) }
  }
}

fn play(ticks: Int) {
  (earlier, landed) = (@trip.time, @trip.shoal.landings.size)
  for input in Script.moves(controls.input_for(@trip), earlier, ticks) { @trip.advance(input) }
  if @trip.shoal.landings.size > landed { offer_catch() }
  for note in tune.notes_since(@trip, earlier) { sound.play(note) }
  if @trip.ending is not none { come_home() }
}

fn demonstrate(ticks: Int) {
  // The pilot's fish aren't the player's.
  claim never uses bests.offer

  for _ in 0..ticks { @trip.advance(pilot.steer(@trip)) }
  if @trip.ending is not none { @trip = Trip(@waters, 1) }
}

// A key that's let go in another window is never reported, and the player isn't watching anyway.
task pause_when_away {
  loop {
    await Window.wait_for(["blur"])
    pause()
  }
}
