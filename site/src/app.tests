// The page's other tests are in page_tests/, by subject.
import test_tabs
import ./test_helpers/playing { open_game }

with test_tabs

test "random clicks and reloads break nothing" {
  set_time_limit(120s)
  tab = open_game()
  tab.run_random_steps(60)
}
