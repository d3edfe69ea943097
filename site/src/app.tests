import test_tabs
import ./helpers

test "clicking about at random breaks nothing" with test_tabs {
  set_time_limit(5m)
  helpers.open_game().run_random_steps(40)
}
