// Bait Beyond the Reef: paddle a canoe, to steer a kite, to steer a lure.
import ./sea { Sea }

view Page() {
  <main class="light">
    <Sea/>
  </main>
}
