// The page as a whole.
import test_tabs
import ./playing { open_game }

with test_tabs

test "clicking about at random breaks nothing" {
  set_time_limit(240s)
  expect open_game().run_random_steps(40) succeeds
}
