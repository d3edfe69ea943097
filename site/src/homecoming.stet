// The end of a trip: the catch, and the chart.
import ./attempt
import ./bests { Standing }
import ./chart { Chart }
import ./exits { Exits }
import ./game
import ./rules/ghost { Margin, Verdict }
import ./rules/record { Record }
import ./rules/reef { Reef }
import ./rules/trip { Trip }
import ./words

// How long a player is given to notice that a trip has ended by itself.
const time_to_notice = 2s

pub view Homecoming(outing: Trip) {
  live whole = Record(outing)

  <Account heading={headline(outing)} waters={outing.reef} outing={@whole} rival={game.rival}>
    if game.rival is some(rival) {
      verdict = ghost.verdict(@whole.score(), rival.score())
      <p id="verdict">{announce(verdict, attempt.has_pilot_fished)}</p>
    }
    best = bests.at(outing.reef.name)
    if attempt.standing != :not_best {
      <p id="best">"Your best catch here yet!"</p>
    } else if best.time() is some(time) {
      <p id="best">"Your best here is {words.kilograms(best.grams)} in {words.clock(time)}."</p>
    } else if best.grams > 0 {
      <p id="best">"Your best here is {words.kilograms(best.grams)}."</p>
    }
    if attempt.has_pilot_fished {
      <p id="helped">{what_counts(attempt.landed_by_player.grams)}</p>
    }
    if warning(bests.is_unsaved, attempt.standing) is some(text) { <p role="alert">{text}</p> }
    <Exits delay={if outing.ending == :went_home { 0s } else { time_to_notice }}>
      <button class="primary" on.click={game.set_out()}>"Fish again"</button>
      <RaceButton/>
      <button on.click={game.go_ashore(game.waters)}>"Choose a reef"</button>
    </Exits>
  </Account>
}

pub view BestTrip(outing: Record, on.close) {
  <Account heading="Your best trip" waters={game.waters} outing={outing}>
    <p id="best">"{words.kilograms(outing.grams())} in {words.clock(outing.score().time)}"</p>
    <div class="row">
      <RaceButton/>
      <button on.click={on.close()}>"Choose a reef"</button>
    </div>
  </Account>
}

pub view RaceButton() {
  if bests.at(game.waters.name).record is some(outing) {
    <button on.click={game.set_out(rival: outing)}>"Race your best"</button>
  }
}

fn announce(verdict: Verdict, has_pilot_fished: Bool) -> Text {
  match verdict {
    :won(margin) if has_pilot_fished => "You and the pilot beat the ghost by {amount(margin)}."
    :won(margin) => "You beat the ghost by {amount(margin)}."
    :lost(margin) => "The ghost won by {amount(margin)}."
    :dead_heat => "A dead heat."
  }
}

fn amount(margin: Margin) -> Text {
  match margin {
    :grams(grams) => words.kilograms(grams)
    :time(time) => "{time.float_seconds().to_fixed(2)} s"
  }
}

fn what_counts(own_grams: Int) -> Text {
  if own_grams == 0 {
    return "The pilot fished in this trip, so it doesn't count toward your best."
  }

  "Only the {words.kilograms(own_grams)} that you landed before the pilot fished counts toward your best."
}

table warning(is_weight_unsaved: Bool, standing: Standing) -> Str? {
  true | _                     => "Your bests couldn't be saved on this device."
  _    | :not_kept             => "The weight is saved, but this trip couldn't be kept on this device."
  _    | :kept_to_last_landing => "This trip couldn't be kept beyond its last landing on this device."
  _    | _                     => none
}

// `children` go below the catch.
view Account(heading: Str, waters: Reef, outing: Record, children: view(), rival: Record? = none) {
  <div class="homecoming">
    <section class="paper">
      <div class="account">
        <hgroup>
          // The focus isn't put on a button, since the player may still be pressing keys.
          <h1 tabindex="-1" autofocus>{heading}</h1>
          <p id="outline">"{waters.name}, {words.clock(outing.length())} on the water"</p>
        </hgroup>
        <Catch outing={outing} stock={waters.pools.sum(pool => pool.fish.size)}/>
        <p id="misses">
          "{outing.scared.size.with_noun("pool", "pools")} scared, {outing.escapes} fish torn free"
        </p>
        children()
      </div>
      <Chart waters={waters} outing={outing} rival={rival}/>
    </section>
  </div>
}

fn headline(outing: Trip) -> Str {
  if outing.shoal.landings.size == outing.shoal.fish.size { return "Every last fish" }
  match outing.ending {
    some(:sunset) => "The sun has set"
    some(:fished_out) => "The pools are empty"
    else => "Home early"
  }
}

view Catch(outing: Record, stock: Int) {
  <p id="total">
    <strong>{words.kilograms(outing.grams())}</strong>
    " {outing.prizes.size} of {stock} fish"
  </p>
  if outing.prizes.is_empty() {
    <p>
      "No fish today. Rest about 35 m upwind of a pool, and let out line until the lure skips in it."
    </p>
  }
  <ol id="landed">
    for i, one in outing.prizes key i {
      <li>
        <b>"{i + 1}"</b>
        <span>{one.species.title}</span>
        <Needlefish grams={one.grams}/>
        <span>{words.kilograms(one.grams)}</span>
      </li>
    }
  </ol>
}

// A fish's length goes by the cube root of its weight.
view Needlefish(grams: Int) {
  <svg viewBox="0 0 100 16" aria-hidden="true" style.width="{F64(grams).cbrt() * 5.6}%">
    <path fill="#2c7f8a" d="M86,8 L99,1 L95,8 L100,15 Z M68,6 L74,1 L84,7 Z M68,10 L73,15 L83,9 Z"/>
    <path fill="#b4d2d6" d="M0,8 L20,6.5 Q50,0 90,8 Q50,16 20,9.5 Z"/>
    <path fill="#2c7f8a" d="M0,8 L20,6.5 Q50,0 90,8 Q50,6.5 0,8 Z"/>
    <circle cx="24" cy="8" r="1.2" fill="#15323f"/>
  </svg>
}
