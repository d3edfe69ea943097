// The chart of all three paths, with a slider that goes back over the trip.
import extra/zoomable { Zoomable }
import ./map { ReefMap }
import ./rules/logbook { Traveler }
import ./rules/lure { Gait }
import ./rules/record { Record }
import ./rules/reef { Reef }
import ./rules/trip { Fix }
import ./words

pub view Chart(waters: Reef, outing: Record) {
  var moment: Int = outing.track.size - 1
  live now = outing.track[@moment]

  <figure>
    <Zoomable label="Chart">
      <ReefMap
        waters={waters}
        label="The paths of the canoe, the kite and the lure"
        bounds={logbook.bounds_for(outing.track)}
      >
        <WindRose angle={waters.wind.angle}/>
        for traveler in Traveler.all {
          <polyline
            class="path of-{traveler.name}"
            points={map.points(traveler.path(outing.track))}
          />
        }
        <PoolNames waters={waters} outing={outing}/>
        <Landings outing={outing}/>
        <polyline class="lines" points={map.points([@now.canoe, @now.kite, @now.lure])}/>
        for traveler in Traveler.all {
          place = traveler.place(@now)
          <circle
            class="now of-{traveler.name}"
            cx={place.x}
            cy={place.y}
            r={2.6 - F64(Int(traveler)) * 0.6}
          />
        }
      </ReefMap>
    </Zoomable>
    <ul class="key" id="distances">
      for traveler in Traveler.all {
        <li>
          <i class="of-{traveler.name}"></i>
          "{traveler.title} {traveler.meters(outing.track).with_commas()} m"
        </li>
      }
    </ul>
    <label>
      <span id="moment">"Retrace the trip: {words.clock(@now.time)}"</span>
      <input
        type="range"
        aria-label="Retrace the trip"
        min="0"
        max={outing.track.size - 1}
        value={edit @moment}
      />
    </label>
    <Spells track={outing.track}/>
  </figure>
}

view WindRose(angle: F64) {
  <g class="rose" transform="translate(-146 -92)">
    <circle r="9"/>
    <path d="M12,0 L-8,-4 L-4,0 L-8,4 Z" transform="rotate({angle.to_degrees()})"/>
    <text y="16">"wind"</text>
  </g>
}

view PoolNames(waters: Reef, outing: Record) {
  for i, pool in waters.pools key i {
    middle = pool.water.center
    <text x={middle.x} y={middle.y + pool.water.radius + 5.0}>{pool.name}</text>
    if outing.scared.has(i) {
      <text class="scared" x={middle.x} y={middle.y + 1.5}>"scared"</text>
    }
  }
}

view Landings(outing: Record) {
  for i, place in logbook.number_places(outing.prizes.map(prize => prize.struck_at)) key i {
    <g class="strike">
      <circle cx={place.x} cy={place.y} r={logbook.number_radius}/>
      <text x={place.x} y={place.y + 1.4}>"{i + 1}"</text>
    </g>
  }
}

table doing(gait: Gait) -> Str {
  :sinking  => "Sinking"
  :skipping => "Skipping"
  :flying   => "Flying"
  :taken    => "Fish on"
}

// A strip below the slider, which shows what the lure was doing at each moment.
view Spells(track: List<Fix>) {
  <div class="spells">
    for i, spell in logbook.spells(track) key i {
      <i class="gait-{spell.gait.name}" style.flex-grow="{spell.length.ms()}"></i>
    }
  </div>
  <ul class="key" id="gaits">
    for gait in Gait.all {
      <li>
        <i class="gait-{gait.name}"></i>
        "{doing(gait)} {words.clock(logbook.time_spent(track, gait))}"
      </li>
    }
  </ul>
}
