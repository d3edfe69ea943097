import ./rules/pilot
import ./rules/reefs

test "four rising skips lead to the first strike, and each leap gives a warning" {
  var outing = Trip(reefs.all[0], 1), heard = List<Int>()
  while outing.shoal.landings.is_empty() {
    earlier = outing.time
    for _ in 0..3 { outing.advance(pilot.steer(outing)) }
    for note in notes_since(outing, earlier) {
      if note.loudness > 0.05 { heard.push(note.semitones) }
    }
  }

  expect heard[..11] == [7, 9, 12, 14, 12, 19, 24, 17, 18, 17, 18]
  expect heard[heard.size - 5..] == [0, 4, 7, 12, 16]
}
