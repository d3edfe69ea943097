// Paints one frame, from the seabed up. The picture depends on nothing but the trip.
import browser
import ../rules/trip { Trip }
import ./brush { Pen }
import ./camera { Camera }
import ./seabed

pub fn paint(pen: Pen, lens: Camera, outing: Trip, baked_seabed: HTMLCanvasElement) {
  pen.fill_style = seabed.ocean_color
  pen.fill_rect(0, 0, lens.width, lens.height)
  pen.line_cap = :round
  pen.line_join = :round

  brush.on_water(pen, lens, () => { seabed.paint(pen, baked_seabed) })
}
