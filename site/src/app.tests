// The page as a whole neither panics nor hangs, whatever is pressed. tests/ has each subject.
import test_tabs
import ./rules/sample { sample_cloth }
import ./tests/helpers/player { carry }
import ./tests/helpers/saved { open_with }

with test_tabs

test "random clicking breaks nothing" {
  set_time_limit(120s)
  tab = open_with(sample_cloth(:nine, each(0, 8)))
  _ = carry(tab)
  tab.run_random_steps(80)
}

test "random clicking breaks nothing in a paired cloth" {
  set_time_limit(120s)
  tab = open_with(sample_cloth(:paired, each(1, 7)))
  _ = carry(tab)
  tab.run_random_steps(80)
}
