// How to play, as the first screen and the pause both say it.

pub view Instructions() {
  <ol class="instructions">
    <li>
      <strong>"Paddle"</strong>
      " by pressing on the water"
      <span class="for-keys">", or with the arrow keys"</span>
      ". The kite follows late, and the lure later."
    </li>
    <li>
      <strong>"Keep the lure skipping"</strong>
      " in a pool. Let out line"
      <span class="for-keys">" " <kbd>"X"</kbd></span>
      " if it sinks, and haul in"
      <span class="for-keys">" " <kbd>"Z"</kbd></span>
      " if it flies."
    </li>
    <li>
      <strong>"Stay away."</strong> " If your ripples touch a pool, its fish are gone for good."
    </li>
    <li><strong>"Haul in"</strong> " a fish that strikes, but let go while it leaps."</li>
    <li>
      <strong>"Show me"</strong>
      <span class="for-keys">" " <kbd>"H"</kbd></span>
      " lets the pilot fish until you take over. The rest of that trip can't set a best."
    </li>
  </ol>
}
