// The buttons that leave the end screen. They can appear under a finger that's still working the
// reel, so they heed only a press that begins once they're ready.
import browser

// They're unready for `delay` after they appear.
pub view Exits(delay: Duration, children: view()) {
  var is_ready = delay == 0s

  // The pointers that have gone down since the buttons were ready, and haven't lifted.
  var timely = Set<Int>()
  var is_last_lift_timely = false

  task get_ready {
    await sleep(delay)
    @is_ready = true
  }

  // A click doesn't say when its press began, but it follows the lifting of its pointer. The press
  // may have begun anywhere, even on a button that has since gone.
  fn stop_early_clicks(buttons: HTMLElement) {
    window.on_pointerdown(event => if @is_ready { @timely.add(event.pointer_id) })
    window.on_pointerup(event => @is_last_lift_timely = @timely.swap_remove(event.pointer_id))

    // A key's click has no count, and nor has a screen reader's.
    buttons.on_click(
      event => if event.detail > 0 and not @is_last_lift_timely { event.stop_propagation() },
      capture: true,
    )
  }

  // A key can't go down on a disabled button, but one that went down elsewhere can repeat on it.
  <fieldset
    class="row"
    disabled={not @is_ready}
    on.mount={stop_early_clicks(element)}
    on.keydown={if event.repeat and event.key is " " | "Enter" { event.prevent_default() }}
  >
    children()
  </fieldset>
}
