// The buttons of a trip that take a tap, and how a fingertip that just misses one still presses it.
//
// A tap counts if the finger's touch goes to the button as it lands, and the finger is still near
// as it lifts.
//
// - If no other finger is down, the browser itself steers a near miss to the button.
// - It doesn't do that for a second finger. So while a pointer holds the water or the reel, the
//   buttons of a `TapPair` are "roomy": tap_button.css gives each an unseen edge, `landing_margin`
//   wide. At other times that edge would take clicks that are meant for the water.
// - Either way, the finger may lift outside the button, so it's allowed `lifting_margin`. Any
//   farther off, it has slid away.
import ./controls

// These are in pixels. A finger that lands at the very edge has to be able to lift there.
const landing_margin = 12.0
const lifting_margin = 16.0
expect landing_margin < lifting_margin

// A browser makes no click of a tap while another finger is down, as one is to paddle. So a finger
// is heard as it lifts, and then any click that it would make is prevented.
pub view TapButton(on.press, children: view(), ...button) {
  var was_tapped = false

  <button
    ...
    class="plain"
    on.click={on.press()}
    on.pointerup={
      @was_tapped = event.touch and has_lifted_near(event)
      if @was_tapped { on.press() }
    }
    on.touchend={if @was_tapped { event.prevent_default() }}
  >
    children()
  </button>
}

fn has_lifted_near(event: PointerEvent) -> Bool {
  -lifting_margin <= event.x <= event.width + lifting_margin
    and -lifting_margin <= event.y <= event.height + lifting_margin
}

// Two `TapButton`s, side by side.
pub view TapPair(children: view(), ...div) {
  <div
    ...
    class="pair"
    class.roomy={controls.is_held_by_pointer}
    style.--landing-margin="{landing_margin}px"
  >
    children()
  </div>
}
