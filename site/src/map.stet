// A reef as it looks on paper. The same map is on the first screen, on deck, and under the chart.
import ./rules/reef { Bounds, Disc, Reef }
import ./rules/vector { Vector }

// `children` are drawn on top, in the world's meters.
pub view ReefMap(waters: Reef, label: Str, children: view(), bounds: Bounds = reef.bounds) {
  live channels = discs_path(waters.channels())
  live islands = discs_path(waters.islands.flat_map(island => island.ragged()))

  <svg
    viewBox="{bounds.west} {bounds.north} {bounds.east - bounds.west} {bounds.south - bounds.north}"
    role="img"
    aria-label={label}
  >
    <polygon class="shoals" points={points(waters.outline())}/>
    <polygon class="coral" points={points(waters.outline())}/>
    <path class="banks" d={@channels}/>
    <path class="channels" d={@channels}/>
    <path class="beaches" d={@islands}/>
    <path class="islands" d={@islands}/>
    <path class="pools" d={discs_path(waters.pools.map(pool => pool.water))}/>
    children()
  </svg>
}

pub fn points(places: [Vector]) -> Text {
  places.map(place => "{place.x.round_to(1)},{place.y.round_to(1)}").join(" ")
}

// Each disc is two half circles, from its west side and back.
fn discs_path(discs: [Disc]) -> Text {
  var path = ""
  for water in discs {
    radius = water.radius.round_to(1)
    arc = "a{radius},{radius} 0 1 0"
    path.add(
      "M{points([water.center - Vector { x: radius }])}{arc} {radius * 2.0},0{arc} {radius * -2.0},0"
    )
  }

  path
}

expect discs_path([reef.disc(10.0, 4.0, 3.0)]) == "M7,4a3,3 0 1 0 6,0a3,3 0 1 0 -6,0"
