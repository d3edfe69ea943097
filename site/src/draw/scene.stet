// Paints one frame, from the seabed up. The picture depends on nothing but the trip and its ghost.
import browser
import ../rules/reef { Reef }
import ../rules/trip { Fix, Trip }
import ../rules/vector { Vector }
import ./baked { Baked }
import ./boat
import ./brush { Pen }
import ./camera { Camera }
import ./ghost
import ./marks
import ./needlefish
import ./palms
import ./seabed
import ./surface
import ./tackle

// The parts of a reef's picture that are made only once.
pub type Scenery { floor: Baked, tile: Baked, sunlight: CanvasPattern? = none, rim: List<Vector> }

pub fn Scenery.new(waters: Reef) -> Scenery {
  Scenery { floor: seabed.bake(waters), tile: surface.bake_sunlight(), rim: waters.outline() }
}

pub fn Scenery.canvases(self) -> List<HTMLCanvasElement> { [@floor.canvas(), @tile.canvas()] }

// Readies it for painting, at first and whenever one of its canvases has been wiped.
pub fn Scenery.refresh(edit self, pen: Pen) {
  @floor.refresh()
  @tile.refresh()
  @sunlight = pen.create_pattern(@tile.canvas(), "repeat")
}

pub fn paint(pen: Pen, lens: Camera, outing: Trip, ghost_now: Fix?, scenery: Scenery) {
  pen.fill_style = seabed.ocean_color
  pen.fill_rect(0, 0, lens.width, lens.height)
  pen.line_cap = :round
  pen.line_join = :round

  // The ghost goes under all that's the player's.
  brush.on_water(pen, lens, () => paint_sea(pen, lens, outing, scenery))
  if ghost_now is some(now) { ghost.paint(pen, lens, now) }
  brush.on_water(pen, lens, () => paint_afloat(pen, outing))

  palms.paint(pen, lens, outing)
  paint_evening(pen, lens, outing.time)
  marks.paint_pool_names(pen, lens, outing)
  needlefish.paint(pen, lens, outing)
  tackle.paint(pen, lens, outing)
}

fn paint_sea(pen: Pen, lens: Camera, outing: Trip, scenery: Scenery) {
  seconds = outing.time.float_seconds()
  seabed.paint(pen, scenery.floor)
  if scenery.sunlight is some(net) { surface.paint_sunlight(pen, lens, net, seconds) }
  surface.paint_gusts(pen, lens, outing.wind, outing.time)
  surface.paint_wavelets(pen, lens, outing.wind, outing.time)
  surface.paint_surf(pen, lens, scenery.rim, seconds)
}

fn paint_afloat(pen: Pen, outing: Trip) {
  marks.paint_pools(pen, outing)
  marks.paint_splashes(pen, outing)
  tackle.paint_trails(pen, outing)
  tackle.paint_shadows(pen, outing.fix())
  boat.paint_disturbance(pen, outing.canoe, outing.time.float_seconds())
  boat.paint(pen, outing.canoe, outing.shoal.landings.size)
}

// The light turns gold in the west and violet in the east as the day runs out.
fn paint_evening(pen: Pen, lens: Camera, time: Duration) {
  glow = pen.create_linear_gradient(0, 0, lens.width, lens.height * 0.4)
  glow.add_color_stop(0, "#ffab94")
  glow.add_color_stop(0.5, "#ff9cbc")
  glow.add_color_stop(1, "#9c74c0")
  pen.save()
  pen.global_composite_operation = :multiply
  pen.global_alpha = (time.float_seconds() / trip.daylight.float_seconds()).powi(4) * 0.75
  pen.fill_style = glow
  pen.fill_rect(0, 0, lens.width, lens.height)
  pen.global_composite_operation = :overlay
  pen.fill_rect(0, 0, lens.width, lens.height)
  pen.restore()
}
