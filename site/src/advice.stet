// What the player most needs to hear just now.
import ./rules/fight { Fight }
import ./rules/fish { Fish }
import ./rules/lure
import ./rules/reef { Pool }
import ./rules/trip { Trip }
import ./words

const news_lasts = 3s

pub type Tone = calm | good | urgent
pub data Advice { text: Text, tone: Tone = :calm }

fn good(text: Str) -> Advice { Advice { text, tone: :good } }
fn urgent(text: Str) -> Advice { Advice { text, tone: :urgent } }

pub fn for_trip(outing: Trip) -> Advice {
  if outing.fight is some(tussle) { return for_fight(tussle, outing.time) }

  pools = outing.reef.pools.filter(pool => outing.shoal.left_in(pool.water) > 0)
  if pools.first_where(pool => outing.canoe.threatens(pool.water)) is some(pool) {
    return urgent("Keep back! Your ripples are close to {pool.name}.")
  }

  if news(outing) is some(latest) { return latest }

  chasers = outing.shoal.fish.filter(one => one.state == :chasing)
  if chasers.min_by(one => one.species.wariness) is some(boldest) {
    return for_chase(boldest, outing)
  }

  lure_at = outing.rig.lure.body.position
  nearest = pools.min_by(pool => pool.water.gap_to(lure_at))
    else return Advice { text: "No fish are left." }
  Advice { text: for_search(nearest, outing) }
}

fn for_fight(tussle: Fight, now: Duration) -> Advice {
  if tussle.leap(now) is not none { return urgent("It's leaping. Let go!") }
  good("{tussle.species.title} on! Haul in.")
}

fn news(outing: Trip) -> Advice? {
  event = try outing.events_after(outing.time - news_lasts).last_where(it => it.what != :skip)
  stock = outing.shoal.fish
  match event.what {
    :landing(i) => good("{stock[i].species.title} landed: {words.kilograms(stock[i].grams)}.")
    :escape(_) => urgent("The silk tore, and the fish is gone.")
    :scare(i) => urgent("Your ripples reached {outing.reef.pools[i].name}. Its fish have fled.")
    else => none
  }
}

fn for_chase(one: Fish, outing: Trip) -> Advice {
  kind = one.species
  if one.room_from(outing.canoe.body.position, outing.rig.lure) < kind.wariness {
    return urgent("{kind.title} following, but it wants the canoe {kind.wariness} m away.")
  }

  good(
    "{kind.title} following! It wants {kind.skips_wanted} skips in {lure.memory.seconds()} seconds."
  )
}

// The lure's height only matters once it's near a pool.
fn for_search(pool: Pool, outing: Trip) -> Text {
  now = outing.fix()
  way = words.compass(pool.water.center - now.lure)
  if pool.water.gap_to(now.canoe) > 45.0 {
    return "The nearest fish are {way} of the lure, in {pool.name}."
  }

  // Just after a landing, the lure may skip or fly right beside the canoe, where it's no use.
  if outing.rig.line_out < 26.0 { return "Let out line, to carry the lure far from the canoe." }
  match now.gait {
    :sinking if outing.rig.line_out > 50.0 => "The kite is too low. Rest, or paddle into the wind."
    :skipping => "Skipping nicely. Lead the lure {way}, into {pool.name}."
    :flying => "The lure is flying. Haul in a little, or drift downwind."
    :sinking | :taken => "The lure is sinking. Let out line to raise the kite."
  }
}

// Where the needle of the lure's gauge is, from 0 to 3. Each gait has a third of the gauge, and
// within that the needle follows how hard the kite is lifting, which warns of the next change.
pub fn needle(outing: Trip) -> F64 {
  now = outing.fix()
  stretch = (now.kite - now.lure.level()).length() - outing.rig.lure_line().length
  least = match now.gait {
    :sinking | :taken => 0.0
    :skipping => 1.0
    :flying => 2.0
  }

  (0.65 + stretch / 3.0).clamp(least + 0.05, least + 0.95)
}
