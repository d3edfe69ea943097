// The button that starts a race, on each screen that offers one. It's there only if the chosen
// reef's best has a trip.
import ./bests
import ./game

pub view RaceButton() {
  if bests.at(game.waters.name).record is some(record) {
    <button on.click={game.set_out(ghost_record: record)}>"Race your best"</button>
  }
}
