// Bait Beyond the Reef: paddle a canoe, to steer a kite, to steer a lure.
import ./controls
import ./deck { Deck }
import ./game
import ./homecoming { Homecoming }
import ./keys
import ./paused { Paused }
import ./script { Script, Unscripted }
import ./sea { Sea }
import ./shore { Shore }
import ./sound { BrowserSpeaker, Speaker }
import ./zoom

with Script = Unscripted {}
with Speaker = BrowserSpeaker {}

view Page() {
  <main
    class="light"
    class.zoomed={zoom.is_zoomed}
    on.keydown={route_key(event)}
    on.keyup={controls.release_key(event)}
  >
    <zoom.Limit can_zoom={game.phase != :fishing}/>
    <Sea/>
    match game.phase {
      :ashore => <Shore/>
      :fishing | :paused => <Deck/>
      :home => <Homecoming outing={game.trip}/>
    }
    if game.phase == :paused { <Paused/> }
  </main>
}

fn route_key(event: KeyEvent) {
  if game.phase != :fishing { return }
  match keys.meaning(event) {
    some(:pause) => {
      // Otherwise this same Escape would close the dialog that it opens.
      event.prevent_default()
      game.pause()
    }
    some(:toggle_pilot) => controls.toggle_pilot()
    else => controls.steer_by_key(event)
  }
}
