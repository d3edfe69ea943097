// The screen that "See your best" opens.
import ./account { Account }
import ./game
import ./race_button { RaceButton }
import ./rules/record { Record }
import ./words

pub view BestTrip(outing: Record, on.close) {
  <Account heading="Your best trip" waters={game.waters} outing={outing}>
    <p id="best">"{words.kilograms(outing.grams())} in {words.clock(outing.score().time)}"</p>
    <div class="row">
      <RaceButton/>
      <button on.click={on.close()}>"Choose a reef"</button>
    </div>
  </Account>
}
