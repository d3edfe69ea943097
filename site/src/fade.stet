// How the small map fades while the canoe, the kite or the lure is where it is.

const solid = 0.92
const faint = 0.15
const fade_time = 250ms

const linger = 1s

type Faded = Duration where 0s <= it <= fade_time
type Wait = Duration where 0s <= it <= linger

// `wait` is how much longer they have to keep away.
pub type Fade { faded: Faded = 0s, wait: Wait = 0s }

pub fn Fade.new() -> Fade { Fade {} }

pub fn Fade.opacity(self) -> F64 {
  claim if @faded == 0s { result == 0.92 }
  claim if @faded == fade_time { result <= 0.15 }

  faint + (solid - faint) * ((fade_time - @faded).float_seconds() / fade_time.float_seconds())
}

// `gap` is the meters between the map and the nearest of the three, and `elapsed` is a frame's
// time.
pub fn Fade.advance(edit self, gap: F64, elapsed: Duration) {
  require elapsed >= 0s

  // Whatever it touches is plain to see at once, however suddenly that came.
  claim if gap <= 0.0 { @faded == fade_time }

  // It doesn't flicker. It starts to fade only when something is within a meter, and then doesn't
  // brighten for a second.
  claim if gap >= 1.0 and old @wait == 0s { @wait == 0s and @faded <= old @faded }
  claim if gap < 1.0 { @wait == 1s }
  claim @wait >= old @wait - elapsed
  claim if @faded < old @faded { @wait == 0s }

  // Once they've gone, it does come back.
  claim if gap >= 3.5 {
    @wait == max(old @wait - elapsed, 0s)
      and if @wait == 0s { @faded == max(old @faded - elapsed, 0s) }
  }
}
