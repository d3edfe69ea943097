// Which notes a trip makes. Skips in a pool climb a scale, so a player can hear a strike coming.
import ./rules/trip { Happening, Trip }

// These are in semitones above middle C.
const pentatonic_scale = [7, 9, 12, 14, 16, 19, 21, 24]
const idle_skip = 0

pub data Note { semitones: Int, loudness: F64, delay: Duration = 0s }

// The notes for all that has happened since an earlier time.
pub fn notes_since(outing: Trip, earlier: Duration) -> List<Note> {
  notes = outing.events_after(earlier).flat_map(event => notes_for(event.what, outing))
  has_leapt = outing.fight is some(fight)
    and fight.since <= earlier
    and fight.leap(earlier) is none
    and fight.leap(outing.time) is not none
  if has_leapt { notes + phrase([17, 18]) } else { notes }
}

fn notes_for(what: Happening, outing: Trip) -> List<Note> {
  match what {
    :skip => [note_for_skip(outing)]
    :strike(_) => phrase([12, 19, 24])
    :landing(_) => phrase([0, 4, 7, 12, 16])
    :escape(_) | :scare(_) => phrase([3, -1, -6])
  }
}

fn note_for_skip(outing: Trip) -> Note {
  chaser = outing.shoal.fish.first_where(one => one.state == :chasing)
    else return Note { semitones: idle_skip, loudness: 0.03 }

  step = (chaser.skips_seen(outing.rig.lure) - 1).clamp(0, pentatonic_scale.size - 1)
  Note { semitones: pentatonic_scale[step], loudness: 0.1 }
}

fn phrase(pitches: [Int]) -> List<Note> {
  List.filled_by(pitches.size, i => Note { semitones: pitches[i], loudness: 0.13, delay: 80ms * i })
}
