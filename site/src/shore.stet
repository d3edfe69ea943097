// The first screen, where the player learns the game and picks a reef.
import ./best_trip { BestTrip }
import ./bests
import ./game
import ./instructions { Instructions }
import ./map { ReefMap }
import ./race_button { RaceButton }
import ./rules/record { Record }
import ./rules/reefs
import ./words

pub view Shore() {
  // This stays as it was opened, even if another tab sets a new best.
  var shown: Record? = none

  fn close_trip() {
    @shown = none
    Window.focus("see-best")
  }

  if @shown is some(record) {
    <BestTrip record={record} on.close={close_trip()}/>
  } else {
    <Card on.look={@shown = value}/>
  }
}

view Card(on.look: Record) {
  <section class="shore paper">
    <h1>"Bait Beyond " <em>"the Reef"</em></h1>
    <p class="lede">"Paddle a canoe, to steer a kite, to steer a lure."</p>
    <Instructions/>
    <div class="reefs" role="group" aria-label="Reef">
      for waters in reefs.all key waters.name {
        best = bests.at(waters.name).grams
        <button
          class="plain"
          aria-label={waters.name}
          aria-pressed={waters.name == game.waters.name}
          on.click={game.go_ashore(waters)}
        >
          <ReefMap waters={waters} label="Map of {waters.name}"></ReefMap>
          <strong>{waters.name}</strong>
          <small>
            if best > 0 { "Best: {words.kilograms(best)}" } else { "No catch yet" }
          </small>
        </button>
      }
    </div>
    <p class="about-reef">{game.waters.description}</p>
    <div class="choices">
      <button class="primary" on.click={game.set_out()}>"Push off"</button>
      if bests.at(game.waters.name).record is some(record) {
        <button id="see-best" on.click={on.look(record)}>"See your best"</button>
      }
      <RaceButton/>
    </div>
  </section>
}
