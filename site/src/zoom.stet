// Keeps the browser's pinch zoom from hiding a trip's controls.
import browser

// While this is true, the water and the controls leave a pinch to the browser, so that it can be
// undone. That's in style.css.
pub var is_zoomed = false

task watch_zoom {
  viewport = window.visual_viewport else return
  loop {
    @is_zoomed = viewport.scale > 1.001
    _ = await viewport.next_resize()
  }
}

// A phone's browser zooms out to keep to this limit. Others ignore it. Once the page is drawn, this
// tag takes the place of the one in index.html, so keep the two alike.
pub view Limit(can_zoom: Bool) {
  <meta
    name="viewport"
    content="width=device-width, initial-scale=1{if can_zoom { "" } else { ", maximum-scale=1" }}"
  />
}
