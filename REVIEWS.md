# Reviews

## 2027-01-09, of 8b720bd

I played the served page in Chromium, with keys, a mouse, a pen and emulated touch, at 23 sizes of
window. That took in whole trips and races with the pilot, reloads, three tabs, and storage that was
full, blocked, cleared or damaged. The ticket's seven cases pass. I also ran 600 trips of random play
that the pilot then finished, and checked every strike and landing against the rules.

I found no wrong catch, lost best or panic, and no move of the pilot's while the player was in
charge. The bugs are all in the controls. No real phone was tried.

### Bugs, worst first

1. **Pause and Mute ignore a tap while another finger is down.**
   - Input: on a 390x700 touch screen, push off. Keep one finger on the water, or on Haul in, and
     tap Pause or Mute with another.
   - Right: the trip pauses, or the sound goes off. README.md gives the pause button as a finger's
     only way to pause, and a finger is down for most of a trip. "Show me" takes the same tap.
   - Seen: nothing happens, then or when the first finger lifts. The daylight runs on.
2. **With full storage, Mute puts the reel out of reach.**
   - Input: on a 390x700 touch screen, fill the site's local storage, push off, and tap Mute. Then
     hold the middle of Haul in, or of Let out, for two seconds.
   - Right: the reel works. README.md says that full storage doesn't stop a trip, and a best that
     can't be saved isn't mentioned until the trip is over.
   - Seen: "Your changes couldn't be saved on this device." covers most of both buttons, and neither
     press works the reel. It was still there 20 seconds later. The trip runs on until the player
     taps Dismiss.
3. **A tap at the edge of "Show me" or "Take over" is lost.**
   - Input: on a 390x700 touch screen, call the pilot. Tap 2, 5 or 9 pixels above "Take over", or 4
     to its right, with a fingertip 24 pixels wide.
   - Right: the player takes over. The ticket says that the button does that, and so does any new
     press that paddles, so it shouldn't matter which of the two the tap counts as.
   - Seen: the pilot goes on fishing. A tap 20 pixels above does take over. "Show me" ignores the
     taps just above it too, though Pause takes them.
4. **In a small, short window, the pilot's button and label overlap the advice.**
   - Input: race in a 568x260 window, which is about what a small phone has when it's held sideways
     with its browser's bars showing. Tap "Show me".
   - Right: they're clear of the advice and the reel, as the ticket and README.md say.
   - Seen: the advice lies over most of "The pilot is fishing", which can't be read, and over up to
     76 pixels of "Take over". At 568x232 both overlap the reel too. At 450x320 and 360x320 the label
     overlaps the advice. A 390-pixel phone is fine either way up.
5. **A key that was once let go for the pilot can fail after a later pause.** This one is slight.
   - Input: hold X, press H twice, and let X go. Pause, hold X again, and click "Keep fishing".
   - Right: line goes out as X repeats, as it does if H was never pressed. This is a new press, and
     not the one that was let go for him.
   - Seen: X repeats, and Let out stays off.

### For the owner to decide

The first three are as README.md says, and I saw each of them.

- **One stray press of H or "Show me" costs the rest of the trip.** I gave the pilot two ticks at the
  start, took over, and hooked and landed 0.6 kg myself. No best was saved. An earlier ticket says
  that a best is "never lighter than what a player has landed there in one trip". This is README.md's
  open question.
- **A race gives the player the pilot's win.** I called him at the start and touched nothing, and the
  end screen said "You beat the ghost by 14.5 kg." Should a race that he fished have a verdict?
- **The pilot can get stuck for good, and nothing says so.** On The Braids, hold Down for 11 seconds
  and Left for 4, and press H. He was in the same spot 40 and 160 seconds later, with no fish,
  while the page said "Skipping nicely." He was stuck until sunset in 2 of 200 random calls on that
  reef, and in none of 400 on the others. The ticket says that he needn't get any cleverer.
- **The letter keys need a Latin layout.** With a Russian one, the keys in the places of H and Z do
  nothing. That leaves the reel and the pilot to their buttons.

## 2027-01-09, of eadc189

A second look at the same code, in places that the review above left. I didn't retry its bugs.

I played a plain build and a release in Chromium, with keys, a mouse and emulated touch. I tried
taps that run on from one screen to the next, pinch zoom, a graphics reset, Back and Forward, dark
and high-contrast modes, the keyboard's focus, 5 to 240 frames a second, and memory over 18 changes
of reef. I measured each reef's chart at nine sizes of window. I also ran 450 trips through the rules
and the advice, most of them mixing random moves with the pilot's.

I found no wrong catch, lost best or panic. No real phone or graphics card was tried.

### Bugs, worst first

1. **A tap that's meant for Haul in throws away the end screen.**
   - Input: on a 667x375 touch screen, push off on Home Lagoon. Let the pilot land two fish, and take
     over. From 0:02 to sunset, keep tapping the middle of Haul in, twice a second.
   - Right: the catch and the chart stay until the player chooses to leave them. SPEC.md says that the
     trip ends with them, and tapping the reel is how a player trims the line.
   - Seen: "Fish again" appears where Haul in was, and takes a tap. Half a second after sunset, a new
     trip has begun. Unless the old one set the best, its catch and chart can't be seen again. Taps
     0.3 or 0.8 seconds apart do the same. It also happens upright, at 375x553 with six fish and at
     360x640 with eight.
2. **After a pinch zoom, the next trip has no reel and no Pause, and can't be zoomed out.**
   - Input: on a 390x700 touch screen, push off and head home. Pinch the words "0 pools scared" to
     about 1.4 times their size, and tap "Fish again".
   - Right: the controls are on the screen, or a pinch brings them back, as it does on the end screen.
   - Seen: the trip starts still zoomed, with Haul in, Let out, the gauge, Pause and Mute all off the
     screen. Pinching, dragging and double-tapping the water don't move the view, and the daylight runs
     on. Zooming the first screen's instructions before "Push off" also puts Let out and Pause out of
     sight.
3. **After a graphics reset, the sea stays blank.**
   - Input: push off, pause, and restart the browser's GPU process, as a driver's reset does. Choose
     "Keep fishing". I sent DevTools' `Browser.crashGpuProcess` to a Chromium that was started with
     `--use-gl=angle --use-angle=swiftshader --enable-unsafe-swiftshader --ignore-gpu-blocklist
     --enable-gpu-rasterization --enable-accelerated-2d-canvas`.
   - Right: the picture comes back. The canvas got `contextrestored`, and a plain canvas that I added
     to the same page went on drawing.
   - Seen: flat blue, with no reef, canoe, kite, lure or fish, and no message. The clock runs on. It
     was still blank 15 seconds later, and after "Fish again". Choosing another reef brought it back.
4. **On a phone, the chart's zoom buttons cover a pool's name.** This one is slight.
   - Input: on a 360x640 touch screen, let the pilot fish all of Squall Passage.
   - Right: each name can be read without zooming, as an earlier ticket asks for a 390-pixel phone.
   - Seen: most of "World's Edge" is under two of the buttons, and shows only faintly. At 390x700 they
     cover its lower half. At 320x568 they cover part of "The Cauldron" too.

### For the owner to decide

- **With a fish on, a pool is lost with no word of warning.** On Squall Passage, press H, and from the
  first strike hold Right and Down. The Doorstep's other fish fled four seconds later. The advice
  spoke only of the fish on the line, and never said "Keep back!" or that the pool had fled. In the
  random trips, 14 of 72 scares came during a fight, and the advice told of none of them. Should it?
- **High-contrast mode hides some of what's shown by color.** With forced colors, Let out doesn't light
  up as the pilot uses it. The chart's key loses its swatches, so nothing says which path is which, and
  the strip below the slider is gone. Should the game support that mode?
