// The pause, with the instructions and a guide to the fish.
import widgets/dialog
import ./game
import ./instructions { Instructions }
import ./keys
import ./rules/lure
import ./rules/species { Species }

pub view Paused() {
  <dialog.Dialog
    aria-label="Paused"
    class="paper"
    on.close={game.resume()}
    on.keydown={resume_by_key(event)}
  >
    <h2>"Paused"</h2>
    <Instructions/>
    <FieldGuide/>
    <div class="row">
      <button class="primary" autofocus on.click={game.resume()}>"Keep fishing"</button>
      <button on.click={game.head_home()}>"Head home"</button>
    </div>
  </dialog.Dialog>
}

// The dialog hears Escape by itself, so the one that opened it would close it as soon as it
// repeated.
fn resume_by_key(event: KeyEvent) {
  if event.key == "Escape" {
    if event.repeat { event.prevent_default() }
  } else if keys.meaning(event) == :pause {
    game.resume()
  }
}

view FieldGuide() {
  <div class="field-guide">
    for kind in Species.all {
      <p>
        <strong>{kind.title}</strong>
        " strike after {kind.skips_wanted} skips in {lure.memory.seconds()} seconds, {kind.wariness} m or more from the canoe."
      </p>
    }
    <p>"A shorter line makes quicker skips. Drifting downwind lets you use a longer one."</p>
  </div>
}
