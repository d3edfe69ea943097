// What each key means in a trip. `route_key` in app.stet acts on a pause or a call of the pilot at
// once, and passes any other key through controls.stet to holds.stet, which keeps it while it's
// down.
import ./rules/rig { Reel }

pub type Way = north | south | west | east
pub type Meaning = pause | toggle_pilot | paddle(Way) | reel(Reel)

pub fn meaning(event: KeyEvent) -> Meaning? {
  look_up(event.key.lower_ascii(), event.repeat, event.ctrl or event.meta, event.alt)
}

// The rows differ in what they allow. Ctrl or Command leaves any key to the browser, and so does
// Alt, except that it still pauses. Shift never matters. A key that pauses or calls the pilot
// counts only once, however long it's held.
table look_up(key: Str, is_repeat: Bool, has_ctrl_or_command: Bool, has_alt: Bool) -> Meaning? {
  "escape" or "p"     | false | false | _     => :pause
  "h"                 | false | false | false => :toggle_pilot
  "arrowup" or "w"    | _     | false | false => :paddle(:north)
  "arrowdown" or "s"  | _     | false | false => :paddle(:south)
  "arrowleft" or "a"  | _     | false | false => :paddle(:west)
  "arrowright" or "d" | _     | false | false => :paddle(:east)
  "z" or "q"          | _     | false | false => :reel(:haul_in)
  "x" or "e"          | _     | false | false => :reel(:let_out)
  _                   | _     | _     | _     => none
}
