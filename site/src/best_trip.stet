// The screen that "See your best" opens.
import ./account { Account }
import ./game
import ./race_button { RaceButton }
import ./rules/record { Record }
import ./words

pub view BestTrip(record: Record, on.close) {
  <Account heading="Your best trip" waters={game.waters} record={record}>
    <p id="best">"{words.kilograms(record.grams())} in {words.clock(record.score().time)}"</p>
    <div class="row">
      <RaceButton/>
      <button on.click={on.close()}>"Choose a reef"</button>
    </div>
  </Account>
}
