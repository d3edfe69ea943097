// The phases of the page, the trip that it shows, and the loop that moves that on.
import ./attempt
import ./bests
import ./controls
import ./rules/credit { Credit }
import ./rules/ghost
import ./rules/pilot
import ./rules/record { Record }
import ./rules/reef { Reef }
import ./rules/reefs
import ./rules/tick
import ./rules/trip { Trip }
import ./script { Script }
import ./sound
import ./tune

// A slow frame counts for no more than this, so a stall can't wreck a trip.
const longest_frame_ms = 250.0
const tick_ms = F64(tick.length.ms())

// While the player is ashore, the trip is the pilot's.
pub type Phase = ashore | fishing | paused | home

pub var phase = Phase.ashore
pub var trip = Trip(reefs.all[0], 1)

// This is always the trip's reef. It's kept apart because the trip changes at every tick, even
// ashore, and a view that read `trip.reef` would be worked out again in every frame.
pub var waters = reefs.all[0]
tested claim @waters.name == @trip.reef.name

// The way that the reel is being worked, by whoever is in charge.
pub live reel = if controls.is_piloted and @phase == :fishing {
  pilot.steer(@trip).reel
} else {
  controls.reel
}

// The best trip as it was when this race began, whatever becomes of the best.
pub var ghost_record: Record? = none

// Where that ghost is, unless it has left.
pub live ghost_now = ghost.at(try @ghost_record, @trip.time)

// A race has its ghost's reef, wind and fish, and the pilot has no ghost.
tested claim if @ghost_record is some(ghost_record) {
  @phase != :ashore
    and ghost_record.reef_name == @trip.reef.name
    and ghost_record.seed == @trip.seed
}

pub fn go_ashore(chosen: Reef) {
  @waters = chosen
  begin(:ashore, seed: 1)
}

pub fn set_out(ghost_record: Record? = none) {
  sound.wake()
  controls.reset()
  begin(:fishing, seed: ghost_record?.seed else Script.seed(), ghost_record: ghost_record)
}

// Nothing of the last trip carries over.
fn begin(first_phase: Phase, seed: Int, ghost_record: Record? = none) {
  attempt.reset()
  @trip = Trip(@waters, seed)
  @ghost_record = ghost_record
  @phase = first_phase
}

pub fn pause() {
  controls.release_all()
  if @phase == :fishing { @phase = :paused }
}

pub fn resume() {
  if @phase == :paused { @phase = :fishing }
}

pub fn head_home() {
  @trip.end(:went_home)
  come_home()
}

// Since the last landing, another tab may have beaten the catch, or full storage may have room.
fn come_home() {
  attempt.count_trip()
  @phase = :home
}

task run_trip {
  run while @phase is :ashore | :fishing

  var last_frame = await Window.next_frame(), owed_ms = 0.0
  loop {
    now = await Window.next_frame()
    owed_ms += min(now - last_frame, longest_frame_ms)
    last_frame = now
    ticks = (owed_ms / tick_ms).to_int_clamped()
    owed_ms -= F64(ticks) * tick_ms
    if @phase == :fishing { play(ticks) } else { demonstrate(ticks) }
  }
}

fn play(ticks: Int) {
  earlier = @trip.time
  if controls.is_piloted { follow_pilot(ticks) } else { follow_player(ticks) }
  for note in tune.notes_since(@trip, earlier) { sound.play(note) }
  if @trip.ending is not none { come_home() }
}

fn follow_player(ticks: Int) {
  claim never uses pilot.steer

  for input in Script.moves(controls.input_for(@trip), @trip.time, ticks) {
    landed = @trip.shoal.landings.size
    @trip.advance(input)
    if @trip.shoal.landings.size > landed { attempt.count_trip() }
  }
}

fn follow_pilot(ticks: Int) {
  // He makes no move unless he's in charge.
  proved require controls.is_piloted

  // The trip has stopped counting toward the best before he makes any move.
  claim before Trip.advance(_, _) { Credit.close called }
  claim never uses bests.offer

  for _ in 0..ticks {
    attempt.hand_to_pilot()
    @trip.advance(pilot.steer(@trip))
  }
}

fn demonstrate(ticks: Int) {
  // The pilot's fish aren't the player's.
  claim never uses bests.offer

  for _ in 0..ticks { @trip.advance(pilot.steer(@trip)) }
  if @trip.ending is not none { @trip = Trip(@waters, 1) }
}

// A key that's let go in another window is never reported, and the player isn't watching anyway.
task pause_when_away {
  loop {
    await Window.wait_for(["blur"])
    pause()
  }
}
