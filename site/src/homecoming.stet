// The end screen: the account of the trip, what came of it, and the ways on.
import ./account { Account }
import ./attempt
import ./bests { Standing }
import ./exits { Exits }
import ./game
import ./race_button { RaceButton }
import ./rules/ghost { Margin, Verdict }
import ./rules/record { Record }
import ./rules/trip { Trip }
import ./words

// How long a player is given to notice that a trip has ended by itself.
const time_to_notice = 2s

pub view Homecoming(outing: Trip) {
  live whole = Record(outing)

  <Account
    heading={headline(outing)}
    waters={outing.reef}
    record={@whole}
    ghost_record={game.ghost_record}
  >
    if game.ghost_record is some(ghost_record) {
      verdict = ghost.verdict(@whole.score(), ghost_record.score())
      <p id="verdict">{announce(verdict, attempt.has_pilot_fished)}</p>
    }
    best = bests.at(outing.reef.name)
    if attempt.standing != :not_best {
      <p id="best">"Your best catch here yet!"</p>
    } else if best.time() is some(time) {
      <p id="best">"Your best here is {words.kilograms(best.grams)} in {words.clock(time)}."</p>
    } else if best.grams > 0 {
      <p id="best">"Your best here is {words.kilograms(best.grams)}."</p>
    }
    if attempt.has_pilot_fished {
      <p id="helped">{what_counts(attempt.landed_by_player.grams)}</p>
    }
    if warning(bests.is_unsaved, attempt.standing) is some(text) { <p role="alert">{text}</p> }
    <Exits delay={if outing.ending == :went_home { 0s } else { time_to_notice }}>
      <button class="primary" on.click={game.set_out()}>"Fish again"</button>
      <RaceButton/>
      <button on.click={game.go_ashore(game.waters)}>"Choose a reef"</button>
    </Exits>
  </Account>
}

fn announce(verdict: Verdict, has_pilot_fished: Bool) -> Text {
  match verdict {
    :won(margin) if has_pilot_fished => "You and the pilot beat the ghost by {amount(margin)}."
    :won(margin) => "You beat the ghost by {amount(margin)}."
    :lost(margin) => "The ghost won by {amount(margin)}."
    :dead_heat => "A dead heat."
  }
}

fn amount(margin: Margin) -> Text {
  match margin {
    :grams(grams) => words.kilograms(grams)
    :time(time) => "{time.float_seconds().to_fixed(2)} s"
  }
}

fn what_counts(own_grams: Int) -> Text {
  if own_grams == 0 {
    return "The pilot fished in this trip, so it doesn't count toward your best."
  }

  "Only the {words.kilograms(own_grams)} that you landed before the pilot fished counts toward your best."
}

table warning(is_weight_unsaved: Bool, standing: Standing) -> Str? {
  true | _                     => "Your bests couldn't be saved on this device."
  _    | :not_kept             => "The weight is saved, but this trip couldn't be kept on this device."
  _    | :kept_to_last_landing => "This trip couldn't be kept beyond its last landing on this device."
  _    | _                     => none
}

fn headline(outing: Trip) -> Str {
  if outing.shoal.landings.size == outing.shoal.fish.size { return "Every last fish" }
  match outing.ending {
    some(:sunset) => "The sun has set"
    some(:fished_out) => "The pools are empty"
    else => "Home early"
  }
}
