// How large the chart's numbers and names are, and where they go so that none covers another.
import ./record { Record }
import ./reef { Bounds, Pool }
import ./vector { Vector, polar }

// These are in meters, on a chart that's large enough to read them. A number is on a disc.
pub const text_height = 4.8
pub const number_radius = 3.0

const least_pixels = 12.0

// How many times larger than that they have to be, on a chart that's this many pixels wide.
pub fn size_for(edges: Bounds, pixels: F64) -> F64 {
  max(least_pixels / max(pixels, 1.0) * (edges.east - edges.west) / text_height, 1.0)
}

pub type Kind = number | name | scared
pub data Label { kind: Kind, text: Text, place: Vector }

// Each fish's number goes where it struck, and each pool's name below it, or as near as they can.
pub fn labels(pools: [Pool], record: Record, edges: Bounds, size: F64) -> List<Label> {
  var wanted = List<Label>()
  for i, prize in record.prizes {
    wanted.push(Label { kind: :number, text: "{i + 1}", place: prize.struck_at })
  }

  for i, pool in pools {
    middle = pool.water.center
    if record.scared.has(i) {
      wanted.push(Label { kind: :scared, text: "scared", place: middle })
    }

    below = middle + Vector { y: pool.water.radius + 3.4 * size }
    wanted.push(Label { kind: :name, text: pool.name, place: below })
  }

  spread(wanted, edges, size)
}

// Each searches outward from where it wants to be, in the order of a sunflower's seeds.
fn spread(wanted: [Label], edges: Bounds, size: F64) -> List<Label> {
  var placed = List<Label>()
  for first_choice in wanted {
    var label = first_choice.kept_in(edges, size), step = 0.0
    while placed.any(other => other.covers(label, size)) {
      step += 1.0
      label.place = first_choice.place + polar(step * 2.4, step.sqrt() * 0.25 * size)
      label = label.kept_in(edges, size)
    }

    placed.push(label)
  }

  placed
}

// A word takes up a number's disc, drawn out this far to each side. A letter is half as wide as
// it's high, or less.
fn Label.reach(self) -> F64 {
  if @kind == :number { 0.0 } else { F64(@text.char_count()) * text_height / 4.0 - 1.0 }
}

fn Label.covers(self, other: Label, size: F64) -> Bool {
  apart = other.place - @place
  between = Vector { x: max(apart.x.abs() - (@reach() + other.reach()) * size, 0.0), y: apart.y }
  between.length() < number_radius * 2.0 * size
}

// The pools are far from the north and the south, so only the sides can cut a label off.
fn Label.kept_in(self, edges: Bounds, size: F64) -> Label {
  half = (@reach() + number_radius) * size
  Label {
    ..self,
    place: Vector { ..@place, x: min(max(@place.x, edges.west + half), edges.east - half) },
  }
}
