// The chart of all three paths, and of a ghost's, with a slider that goes back over the trip.
import page
import extra/zoomable { Zoom, Zoomable }
import ./map { ReefMap }
import ./rules/ghost
import ./rules/lettering { Label }
import ./rules/logbook { Traveler }
import ./rules/lure { Gait }
import ./rules/record { Record }
import ./rules/reef { Reef }
import ./rules/trip { Fix }
import ./rules/vector { Vector }
import ./words

pub view Chart(waters: Reef, record: Record, ghost_record: Record?) {
  var moment: Int = record.track.size - 1
  var zoom = Zoom()
  var pixels = F64.infinity()  // The lettering has its usual size until the chart is measured.
  live now = record.track[@moment]
  live edges = logbook.bounds_for(record.track + (ghost_record?.track else []))
  live size = lettering.size_for(@edges, @pixels * @zoom.scale)

  <figure on.mount={await page.watch_rect("figure", box => @pixels = box?.width else @pixels)}>
    <Zoomable label="Chart" zoom={edit @zoom}>
      <ReefMap
        waters={waters}
        label="The paths of the canoe, the kite and the lure"
        bounds={@edges}
      >
        <WindRose angle={waters.wind.angle} size={@size}/>
        if ghost_record is some(raced) {
          <g id="ghost-paths"><Paths track={raced.track}/></g>
        }
        <g id="paths"><Paths track={record.track}/></g>
        <Labels labels={lettering.labels(waters.pools, record, @edges, @size)} size={@size}/>
        if ghost_record is some(raced) and ghost.at(raced, @now.time) is some(then) {
          <g id="ghost-now"><Dots fix={then}/></g>
        }
        <g id="now"><Dots fix={@now}/></g>
      </ReefMap>
    </Zoomable>
    <ul class="key" id="distances">
      for traveler in Traveler.all {
        <li>
          <i class="of-{traveler.name}"></i>
          "{traveler.title} {traveler.meters(record.track).with_commas()} m"
        </li>
      }
    </ul>
    if ghost_record is not none {
      <p id="ghost-key">"The faint, dashed paths are the ghost's."</p>
    }
    <label>
      <span id="moment">"Retrace the trip: {words.clock(@now.time)}"</span>
      <input
        type="range"
        aria-label="Retrace the trip"
        min="0"
        max={record.track.size - 1}
        value={edit @moment}
      />
    </label>
    <Spells track={record.track}/>
  </figure>
}

view Paths(track: List<Fix>) {
  for traveler in Traveler.all {
    <polyline class="path of-{traveler.name}" points={map.points(traveler.path(track))}/>
  }
}

view Dots(fix: Fix) {
  <polyline class="lines" points={map.points([fix.canoe, fix.kite, fix.lure])}/>
  for traveler in Traveler.all {
    place = traveler.place(fix)
    <circle
      class="now of-{traveler.name}"
      cx={place.x}
      cy={place.y}
      r={2.6 - F64(Int(traveler)) * 0.6}
    />
  }
}

view WindRose(angle: F64, size: F64) {
  <g class="rose" transform="translate(-146 -92)">
    <circle r="9"/>
    <path d="M12,0 L-8,-4 L-4,0 L-8,4 Z" transform="rotate({angle.to_degrees()})"/>
    <Word text="wind" place={Vector { y: 11.0 + 3.4 * size }} size={size}/>
  </g>
}

view Labels(labels: List<Label>, size: F64) {
  for i, label in labels key i {
    <g class={label_class(label.kind)}>
      if label.kind == :number {
        <circle cx={label.place.x} cy={label.place.y} r={lettering.number_radius * size}/>
      }
      <Word text={label.text} place={label.place} size={size}/>
    </g>
  }
}

table label_class(kind: lettering.Kind) -> Literal {
  :number => "strike"
  :name   => "pool-name"
  :scared => "scared"
}

view Word(text: Str, place: Vector, size: F64) {
  <text x={place.x} y={place.y} dy="0.35em" font-size={lettering.text_height * size}>{text}</text>
}

table doing(gait: Gait) -> Str {
  :sinking  => "Sinking"
  :skipping => "Skipping"
  :flying   => "Flying"
  :taken    => "Fish on"
}

// A strip below the slider, which shows what the lure was doing at each moment.
view Spells(track: List<Fix>) {
  <div class="spells">
    for i, spell in logbook.spells(track) key i {
      <i class="gait-{spell.gait.name}" style.flex-grow="{spell.length.ms()}"></i>
    }
  </div>
  <ul class="key" id="gaits">
    for gait in Gait.all {
      <li>
        <i class="gait-{gait.name}"></i>
        "{doing(gait)} {words.clock(logbook.time_spent(track, gait))}"
      </li>
    }
  </ul>
}
