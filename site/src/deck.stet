// What's laid over the sea during a trip.
import icons { Icon }
import ./sound
import ./words
import ./advice
import ./controls
import ./game
import ./minimap { Minimap }
import ./rules/ghost
import ./rules/rig { Reel }
import ./rules/trip
import ./tap_button { TapButton, TapPair }

pub view Deck() {
  live hint = advice.for_trip(game.trip)

  <div class="bow">
    <Tally/>
    <PilotButton/>
  </div>
  <Minimap/>
  <TapPair class="corner">
    <TapButton
      class="glass"
      aria-label={if sound.is_on { "Mute" } else { "Unmute" }}
      on.press={sound.toggle()}
    >
      <Icon name={if sound.is_on { icons.volume_2 } else { icons.volume_x }}/>
    </TapButton>
    <TapButton class="glass" aria-label="Pause" on.press={game.pause()}>
      <Icon name={icons.pause}/>
    </TapButton>
  </TapPair>
  <div class="advice-and-reel">
    <p class="advice glass tone-{@hint.tone.name}" role="status">{@hint.text}</p>
    <div class="reel glass">
      <ReelButton reel={:haul_in} label="Haul in" shortcut="Z"/>
      <div class="dial">
        if game.trip.fight is some(fight) { <Silk left={fight.silk}/> } else { <Gauge/> }
        <p class="lengths">
          <span id="line-out">"{game.trip.rig.line_out.to_fixed(0)} m of line"</span>
          <span id="lure-distance">"lure {game.trip.lure_distance().to_fixed(0)} m off"</span>
        </p>
      </div>
      <ReelButton reel={:let_out} label="Let out" shortcut="X"/>
    </div>
  </div>
}

view Tally() {
  live caught = game.trip.shoal.landings.size
  live time_left = (trip.daylight - game.trip.time).round_up(1s)

  <div class="tally glass">
    <p id="catch">
      <strong>{words.kilograms(game.trip.shoal.grams_landed())}</strong>
      <small>"{@caught} of {game.trip.shoal.fish.size} fish"</small>
    </p>
    <p id="daylight" class.late={@time_left <= 30s}>
      <strong>{words.clock(@time_left)}</strong>
      <small>"to sunset"</small>
    </p>
    if game.ghost_record is some(ghost_record) {
      <p id="ghost-catch">
        "Ghost {words.kilograms(ghost.grams_by(ghost_record, game.trip.time))}"
      </p>
    }
  </div>
}

view PilotButton() {
  live label = if controls.is_piloted { "Take over" } else { "Show me" }

  <div class="pilot">
    <TapButton
      class="glass"
      aria-label={@label}
      on.press={controls.toggle_pilot()}
      on.keydown={if event.repeat and event.key == "Enter" { event.prevent_default() }}
    >
      {@label}
      <kbd class="for-keys">"H"</kbd>
    </TapButton>
    <div role="status">
      if controls.is_piloted {
        <p id="piloted" class="glass tone-good">"The pilot is fishing"</p>
      }
    </div>
  </div>
}

view Gauge() {
  live gait = game.trip.rig.lure.gait

  <div class="gauge">
    <span aria-current={@gait == :sinking}>"Sinking"</span>
    <span aria-current={@gait == :skipping} class="best">"Skipping"</span>
    <span aria-current={@gait == :flying}>"Flying"</span>
    <i style.left="{advice.needle(game.trip) * 100.0 / 3.0}%"></i>
  </div>
}

view Silk(left: F64) {
  <div class="silk">
    <i style.width="{left * 100.0}%"></i>
    <span>"Silk {(left * 100.0).ceil()}%"</span>
  </div>
}

// This works for as long as it's held, by a pointer or by Space or Enter. The page itself hears
// a key being let go, wherever the focus is by then.
view ReelButton(reel: Reel, label: Str, shortcut: Str) {
  <button
    class="plain"
    class.held={game.reel == reel}
    aria-label={label}
    on.pointerdown={controls.press_button(event, reel)}
    on.pointerup={controls.release_pointer(event)}
    on.pointerleave={controls.release_pointer(event)}
    on.pointercancel={controls.release_pointer(event)}
    on.keydown={controls.press_key_on_button(event, reel)}
    on.contextmenu={event.prevent_default()}
  >
    {label}
    <kbd class="for-keys">{shortcut}</kbd>
  </button>
}
