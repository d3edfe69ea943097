// All that decides how a trip goes: its seed, and the player's move at each tick. A page test can't
// choose a random number or press a key at an exact tick, so it provides these in their place.
import ./rules/trip { Input }

pub port Script {
  seed() -> Int
  moves(held: Input, from: Duration, ticks: Int) -> List<Input>
}

pub data Unscripted {}

pub Unscripted is Script {
  fn seed(self) -> Int { Random.below(1_000_000) }
  fn moves(self, held: Input, _from: Duration, ticks: Int) -> List<Input> {
    List.filled(ticks, held)
  }
}
