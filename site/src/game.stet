// The state of the page, and the loop that moves it on.
import ./rules/pilot
import ./rules/reefs
import ./rules/tick
import ./rules/trip { Trip }

// A slow frame counts for no more than this, so a stall can't wreck a trip.
const longest_frame_ms = 250.0

pub var trip = Trip(reefs.all[0], 1)

task run_trip {
  var last_frame = await Window.next_frame(), owed_ms = 0.0
  loop {
    now = await Window.next_frame()
    owed_ms += min(now - last_frame, longest_frame_ms)
    last_frame = now
    while owed_ms >= F64(tick.length.ms()) {
      owed_ms -= F64(tick.length.ms())
      @trip.advance(pilot.steer(@trip))
    }
  }
}
