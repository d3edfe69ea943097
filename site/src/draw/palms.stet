// Palms stand on the islands, and lean with the wind.
import ../rules/trip { Trip }
import ../rules/vector { Vector, polar }
import ./brush { Pen, fill, point }
import ./camera { Camera }

pub fn paint(pen: Pen, lens: Camera, outing: Trip) {
  for island in outing.reef.islands {
    if not lens.sees(island.center, island.radius + 10.0) { continue }
    roots = List.filled_by(
      5,
      i => island.center
        + polar(F64(i) * 2.4 + island.center.x, island.radius * (0.2 + F64(i) * 0.1)),
    )
    for root in roots.sorted_by(place => place.y) {
      sway = (outing.time.float_seconds() * 1.7 + root.x).sin() * 0.07
      lean = outing.wind.at(root, outing.time).x * 0.14 + root.y.sin()
      brush.upright(pen, lens, root, () => paint_palm(pen, point(lean, root.x.sin() - 5.0), sway))
    }
  }
}

fn paint_palm(pen: Pen, crown: Vector, sway: F64) {
  brush.leaf(pen, point(-0.5, 0.0), point(4.5, 1.0), 1.8)
  fill(pen, "rgb(20 60 40 / 0.18)")
  brush.curve(pen, Vector {}, point(0.0, crown.y * 0.6), crown)
  brush.stroke(pen, "#8a6a45", 0.4)
  for frond in 0..9 {
    tip = crown + polar(F64(frond) * 0.7 + sway, 2.6) + point(crown.x * 0.25, 0.6)
    brush.leaf(pen, crown, tip, 0.75)
    fill(pen, if frond % 2 == 0 { "#5cae4f" } else { "#2f7f45" })
  }

  brush.spot(pen, crown, 0.28, "#7a5a2c")
}
