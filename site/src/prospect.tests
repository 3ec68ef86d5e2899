import ./helpers { piped_sample, plant_of, with_limits, with_survey }
import ./pumps { Limits }
import ./sample { sample_ore }

test "with no tank in service nothing is offered, and there's no cost since nothing can run" {
  prospect = Prospect.of(with_survey(sample_ore, plant_of([(130, :out)])), 27.0)
  expect prospect.best is none and prospect.copper_lost() is none
  expect prospect.untouched.copper_lost().to_fixed(1) == "129.6"
}

// The figures come from `reference/advise.py 32.0 500 500 20`.
test "a board that doesn't settle is costed by the reassignment that does" {
  plant = plant_of([(500, :rougher), (500, :scavenger), (20, :cleaner)])
  prospect = Prospect.of(with_survey(sample_ore, plant), 32.0)
  expect not prospect.untouched.is_settled
  expect prospect.best?.score == Score { purity: 32.5, recovery: 62.1 }
  expect prospect.copper_lost()?.to_fixed(1) == "49.1"
  expect Prospect { ..prospect, best: none }.copper_lost() is none
}

test "no change of purity is given if there's none, or if either has no concentrate" {
  lone = Prospect.of(with_survey(sample_ore, plant_of([(130, :rougher)])), 34.0)
  idle = Prospect.of(with_survey(sample_ore, plant_of([(130, :out)])), 34.0)
  expect lone.score() is not none and lone.purity_change(lone, 34.0) is none
  expect idle.purity_change(lone, 34.0) is none and lone.purity_change(idle, 34.0) is none
}

test "an overloaded plant that no move can help has no score and no cost" {
  plant = with_limits(piped_sample(), Limits { cleaner_tail: 10.0 })
  prospect = Prospect.of(with_survey(sample_ore, plant), 27.0)
  expect Score.of(prospect.untouched) == Score { purity: 26.4, recovery: 88.7 }
  expect prospect.best is none and prospect.score() is none and prospect.copper_lost() is none
}
