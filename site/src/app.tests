import test_tabs
import ./visitor { open_game, two_days }

with test_tabs

test "the page survives a rat on the keyboard" {
  set_time_limit(120s)
  open_game(two_days + two_days + two_days).run_random_steps(120)
}
