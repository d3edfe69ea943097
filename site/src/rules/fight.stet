// The lure has no hook. A fish is held only by the silk in its teeth, which slowly wears through,
// and tears quickly if the fish is hauled while it leaps.
import ./species { Species }
import ./tick
import ./vector { Vector, polar }

const wear = 0.025
const rest_seconds = 2.0
const leap_seconds = 1.3

// Nobody can let go at once, so this much of the start of each leap is forgiven.
const forgiven_share = 0.3

// `silk` goes from 1 down to 0, where the fish is free.
pub data Fight { fish: Int, species: Species, since: Duration, silk: F64 = 1.0 }

// How far through a leap the fish is, from 0 to 1, or none while it rests.
pub fn Fight.leap(self, now: Duration) -> F64? {
  seconds = (now - @since).float_seconds().floor_mod(rest_seconds + leap_seconds)
  if seconds < rest_seconds { none } else { (seconds - rest_seconds) / leap_seconds }
}

// The fish swims away from the canoe, swerving as it goes.
pub fn Fight.thrust(self, away: Vector, now: Duration) -> Vector {
  swerve = 0.8 * (now.float_seconds() * 1.3).sin()
  polar(away.angle() + swerve, if @leap(now) is none { 1.0 } else { 9.0 })
}

pub fn Fight.advance(edit self, is_hauling: Bool, now: Duration) {
  // The silk wears at a rate that would use it up in 40 seconds. Hauling past the first three
  // tenths of a leap wears it at least ten times as fast, and nothing else does.
  spec is_hauled_leaping = is_hauling and (old @leap(now)) is some(part) and part > 0.3
  spec silk = old @silk
  claim if 0.0 <= silk <= 1.0 and not is_hauled_leaping {
    (silk - @silk - tick.seconds / 40.0).abs() <= 1e-12
  }

  claim if 0.0 <= silk <= 1.0 and is_hauled_leaping { silk - @silk >= tick.seconds / 4.0 }
  claim @fish == old @fish and @species == old @species and @since == old @since

  is_tearing = is_hauling and @leap(now) is some(share) and share > forgiven_share
  @silk -= (wear + (if is_tearing { @species.tearing } else { 0.0 })) * tick.seconds
}
