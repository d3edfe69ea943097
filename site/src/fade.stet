// How the small map fades while the canoe, the kite or the lure is where it is.

const solid = 0.92
const faint = 0.15
const fade_time = 250ms

// It starts to fade when one of them is `near`, in meters, and comes back once all have been `far`
// for a while. So neither a lure that skips at its edge nor a kite that weaves there makes it
// flicker.
const near = 1.0
const far = 3.5
const linger = 1s

type Faded = Duration where 0s <= it <= fade_time
type Wait = Duration where 0s <= it <= linger

// `wait` is how much longer they have to keep away.
pub type Fade { faded: Faded = 0s, wait: Wait = 0s }

pub fn Fade.new() -> Fade { Fade {} }

pub fn Fade.opacity(self) -> F64 {
  claim if @faded == 0s { result == 0.92 }
  claim if @faded == fade_time { result <= 0.15 }

  faint + (solid - faint) * ((fade_time - @faded).float_seconds() / fade_time.float_seconds())
}

// Takes one frame. `gap` is the meters between the map and the nearest of the three.
pub fn Fade.advance(edit self, gap: F64, elapsed: Duration) {
  require elapsed >= 0s

  // Whatever it touches is plain to see at once, however suddenly that came.
  claim if gap <= 0.0 { @faded == fade_time }

  // It doesn't flicker. It starts to fade only when something is within a meter, and then doesn't
  // brighten for a second.
  claim if gap >= 1.0 and old @wait == 0s { @wait == 0s and @faded <= old @faded }
  claim if gap < 1.0 { @wait == 1s }
  claim @wait >= old @wait - elapsed
  claim if @faded < old @faded { @wait == 0s }

  // Once they've gone, it does come back.
  claim if gap >= 3.5 {
    @wait == max(old @wait - elapsed, 0s)
      and if @wait == 0s { @faded == max(old @faded - elapsed, 0s) }
  }

  is_close = gap < if @wait > 0s { far } else { near }
  @wait = if is_close { linger } else { max(@wait - elapsed, 0s) }
  @faded = if gap <= 0.0 {
    fade_time
  } else {
    (@faded + if @wait > 0s { elapsed } else { -elapsed }).clamp(0s, fade_time)
  }
}
