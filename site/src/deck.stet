// What's laid over the sea during a trip.
import icons { Icon }
import ./controls
import ./game
import ./rules/rig { Reel }

pub view Deck() {
  <div class="corner">
    <button class="plain glass" aria-label="Pause" on.click={game.pause()}>
      <Icon name={icons.pause}/>
    </button>
  </div>
  <div class="helm">
    <div class="reel glass">
      <ReelButton reel={:haul_in} label="Haul in" shortcut="Z"/>
      <div class="dial">
        <p class="lengths">
          <span id="line-out">"{game.trip.rig.line_out.to_fixed(0)} m of line"</span>
          <span id="lure-distance">"lure {game.trip.lure_distance().floor()} m off"</span>
        </p>
      </div>
      <ReelButton reel={:let_out} label="Let out" shortcut="X"/>
    </div>
  </div>
}

// This works for as long as it's held, by a pointer or by Space or Enter.
view ReelButton(reel: Reel, label: Str, shortcut: Str) {
  <button
    class="plain"
    class.held={controls.reel == reel}
    aria-label={label}
    on.pointerdown={if event.button == 0 { controls.press_button(reel) }}
    on.pointerup={controls.release_button(reel)}
    on.pointerleave={controls.release_button(reel)}
    on.pointercancel={controls.release_button(reel)}
    on.keydown={if event.key is " " | "Enter" { controls.press_button(reel) }}
    on.keyup={if event.key is " " | "Enter" { controls.release_button(reel) }}
    on.blur={controls.release_button(reel)}
    on.contextmenu={event.prevent_default()}
  >
    {label}
    <kbd class="for-keys">{shortcut}</kbd>
  </button>
}
