// Bait Beyond the Reef: paddle a canoe, to steer a kite, to steer a lure.
import widgets/dialog
import ./controls
import ./deck { Deck }
import ./game
import ./homecoming { Homecoming }
import ./keys
import ./rules/lure
import ./rules/species { Species }
import ./script { Script, Unscripted }
import ./sea { Sea }
import ./shore { Instructions, Shore }
import ./sound { BrowserSpeaker, Speaker }
import ./zoom

with Script = Unscripted {}
with Speaker = BrowserSpeaker {}

view Page() {
  <main
    class="light"
    class.zoomed={zoom.is_zoomed}
    on.keydown={route_key(event)}
    on.keyup={controls.release_key(event)}
  >
    <zoom.Limit can_zoom={game.phase != :fishing}/>
    <Sea/>
    match game.phase {
      :ashore => <Shore/>
      :fishing | :paused => <Deck/>
      :home => <Homecoming outing={game.trip}/>
    }
    if game.phase == :paused { <Paused/> }
  </main>
}

fn route_key(event: KeyEvent) {
  if game.phase != :fishing { return }
  match keys.meaning(event) {
    some(:pause) => {
      // Otherwise this same Escape would close the dialog that it opens.
      event.prevent_default()
      game.pause()
    }
    some(:toggle_pilot) => controls.toggle_pilot()
    else => controls.steer_by_key(event)
  }
}

// The dialog hears Escape by itself, so the one that opened it would close it as soon as it
// repeated.
fn resume_by_key(event: KeyEvent) {
  if event.key == "Escape" {
    if event.repeat { event.prevent_default() }
  } else if keys.meaning(event) == :pause {
    game.resume()
  }
}

view Paused() {
  <dialog.Dialog
    aria-label="Paused"
    class="paper"
    on.close={game.resume()}
    on.keydown={resume_by_key(event)}
  >
    <h2>"Paused"</h2>
    <Instructions/>
    <FieldGuide/>
    <div class="row">
      <button class="primary" autofocus on.click={game.resume()}>"Keep fishing"</button>
      <button on.click={game.head_home()}>"Head home"</button>
    </div>
  </dialog.Dialog>
}

view FieldGuide() {
  <div class="field-guide">
    for kind in Species.all {
      <p>
        <strong>{kind.title}</strong>
        " strike after {kind.skips_wanted} skips in {lure.memory.seconds()} seconds, {kind.wariness} m or more from the canoe."
      </p>
    }
    <p>"A shorter line makes quicker skips. Drifting downwind lets you use a longer one."</p>
  </div>
}
