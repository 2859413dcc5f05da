// The page as a whole. Every other page test is filed under its subject.
import test_tabs { css, wait }
import ./test_helpers/playing { open_game }

with test_tabs

test "the island is drawn in a blue sea" {
  tab = open_game()
  wait(1s)
  sea = tab.color_at(css("canvas"), 5.0, tab.bounding_box(css("canvas")).height - 5.0)
  expect sea.b > sea.g > sea.r
}

test "clicking about at random breaks nothing" {
  set_time_limit(120s)
  open_game().run_random_steps(40)
}
