import test_tabs
import ./playing { begin_dance }

with test_tabs

test "random use doesn't break the page" {
  set_time_limit(4m)
  tab = begin_dance()
  tab.resize(720, 480)
  tab.run_random_steps(40)
}
