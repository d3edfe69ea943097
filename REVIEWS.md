# Reviews

## 2027-01-09, of 8b720bd

I played the served page in Chromium, with keys, a mouse, a pen and emulated touch, at 23 sizes of
window. That took in whole trips and races with the pilot, reloads, three tabs, and storage that was
full, blocked, cleared or damaged. The ticket's seven cases pass. I also ran 600 trips of random play
that the pilot then finished, and checked every strike and landing against the rules.

I found no wrong catch, lost best or panic, and no move of the pilot's while the player was in
charge. The bugs are all in the controls. No real phone was tried.

### Bugs, worst first

1. **Pause and Mute ignore a tap while another finger is down.**
   - Input: on a 390x700 touch screen, push off. Keep one finger on the water, or on Haul in, and
     tap Pause or Mute with another.
   - Right: the trip pauses, or the sound goes off. README.md gives the pause button as a finger's
     only way to pause, and a finger is down for most of a trip. "Show me" takes the same tap.
   - Seen: nothing happens, then or when the first finger lifts. The daylight runs on.
2. **With full storage, Mute puts the reel out of reach.**
   - Input: on a 390x700 touch screen, fill the site's local storage, push off, and tap Mute. Then
     hold the middle of Haul in, or of Let out, for two seconds.
   - Right: the reel works. README.md says that full storage doesn't stop a trip, and a best that
     can't be saved isn't mentioned until the trip is over.
   - Seen: "Your changes couldn't be saved on this device." covers most of both buttons, and neither
     press works the reel. It was still there 20 seconds later. The trip runs on until the player
     taps Dismiss.
3. **A tap at the edge of "Show me" or "Take over" is lost.**
   - Input: on a 390x700 touch screen, call the pilot. Tap 2, 5 or 9 pixels above "Take over", or 4
     to its right, with a fingertip 24 pixels wide.
   - Right: the player takes over. The ticket says that the button does that, and so does any new
     press that paddles, so it shouldn't matter which of the two the tap counts as.
   - Seen: the pilot goes on fishing. A tap 20 pixels above does take over. "Show me" ignores the
     taps just above it too, though Pause takes them.
4. **In a small, short window, the pilot's button and label overlap the advice.**
   - Input: race in a 568x260 window, which is about what a small phone has when it's held sideways
     with its browser's bars showing. Tap "Show me".
   - Right: they're clear of the advice and the reel, as the ticket and README.md say.
   - Seen: the advice lies over most of "The pilot is fishing", which can't be read, and over up to
     76 pixels of "Take over". At 568x232 both overlap the reel too. At 450x320 and 360x320 the label
     overlaps the advice. A 390-pixel phone is fine either way up.
5. **A key that was once let go for the pilot can fail after a later pause.** This one is slight.
   - Input: hold X, press H twice, and let X go. Pause, hold X again, and click "Keep fishing".
   - Right: line goes out as X repeats, as it does if H was never pressed. This is a new press, and
     not the one that was let go for him.
   - Seen: X repeats, and Let out stays off.

### For the owner to decide

The first three are as README.md says, and I saw each of them.

- **One stray press of H or "Show me" costs the rest of the trip.** I gave the pilot two ticks at the
  start, took over, and hooked and landed 0.6 kg myself. No best was saved. An earlier ticket says
  that a best is "never lighter than what a player has landed there in one trip". This is README.md's
  open question.
- **A race gives the player the pilot's win.** I called him at the start and touched nothing, and the
  end screen said "You beat the ghost by 14.5 kg." Should a race that he fished have a verdict?
- **The pilot can get stuck for good, and nothing says so.** On The Braids, hold Down for 11 seconds
  and Left for 4, and press H. He was in the same spot 40 and 160 seconds later, with no fish,
  while the page said "Skipping nicely." He was stuck until sunset in 2 of 200 random calls on that
  reef, and in none of 400 on the others. The ticket says that he needn't get any cleverer.
- **The letter keys need a Latin layout.** With a Russian one, the keys in the places of H and Z do
  nothing. That leaves the reel and the pilot to their buttons.
