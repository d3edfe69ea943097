// The small map on deck, which shows where the canoe is and how many fish each pool has left.
import page
import ./draw/camera
import ./draw/clearance
import ./fade { Fade }
import ./game
import ./map { ReefMap }

pub view Minimap() {
  var fading = Fade()
  live now = game.trip.track[game.trip.track.size - 1]
  live fish_left = game.waters.pools.map(pool => game.trip.shoal.left_in(pool.water))

  // This goes on during a pause, when the window may change its shape.
  task give_way {
    var last_frame: F64? = none
    loop {
      frame = await Window.next_frame()
      elapsed = 1us * ((frame - (last_frame else frame)) * 1000.0).to_int_clamped()
      last_frame = frame
      box = page.rect(".minimap") else continue
      @fading.advance(clearance.around(box, camera.in_window(game.trip), game.trip), elapsed)
    }
  }

  <div class="minimap" style.opacity="{@fading.opacity().round_to(2)}">
    <ReefMap waters={game.waters} label="Map of {game.waters.name}">
      for i, pool in game.waters.pools key i {
        if @fish_left[i] > 0 {
          <circle class="stocked" cx={pool.water.center.x} cy={pool.water.center.y} r="14"/>
          <text x={pool.water.center.x} y={pool.water.center.y + 7.0}>"{@fish_left[i]}"</text>
        }
      }
      if game.ghost_now is some(ghost) {
        <polyline class="ghostly" points={map.points([ghost.canoe, ghost.lure])}/>
        <circle id="ghost" class="ghostly" cx={ghost.canoe.x} cy={ghost.canoe.y} r="7"/>
      }
      <polyline points={map.points([@now.canoe, @now.lure])}/>
      <circle id="you" cx={@now.canoe.x} cy={@now.canoe.y} r="7"/>
    </ReefMap>
  </div>
}
