import ./helpers { piped_sample, plant_of, with_limits, with_survey }
import ./pumps { Limits }
import ./sample { sample_ore }

test "with no tank in service nothing is offered, and there's no cost since nothing can run" {
  best_case = BestCase.of(with_survey(sample_ore, plant_of([(130, :out)])), 27.0)
  expect best_case.best is none and best_case.copper_lost() is none
  expect best_case.untouched.copper_lost().to_fixed(1) == "129.6"
}

// The figures come from `reference/advise.py 32.0 500 500 20`.
test "a board that doesn't settle is costed by the reassignment that does" {
  plant = plant_of([(500, :rougher), (500, :scavenger), (20, :cleaner)])
  best_case = BestCase.of(with_survey(sample_ore, plant), 32.0)
  expect not best_case.untouched.is_settled
  expect best_case.best?.score == Score { purity: 32.5, recovery: 62.1 }
  expect best_case.copper_lost()?.to_fixed(1) == "49.1"
  expect BestCase { ..best_case, best: none }.copper_lost() is none
}

test "no change of purity is given if there's none, or if either has no concentrate" {
  lone = BestCase.of(with_survey(sample_ore, plant_of([(130, :rougher)])), 34.0)
  idle = BestCase.of(with_survey(sample_ore, plant_of([(130, :out)])), 34.0)
  expect lone.score() is not none and lone.purity_change(lone, 34.0) is none
  expect idle.purity_change(lone, 34.0) is none and lone.purity_change(idle, 34.0) is none
}

test "an overloaded plant that no move can help has no score and no cost" {
  plant = with_limits(piped_sample(), Limits { cleaner_tail: 10.0 })
  best_case = BestCase.of(with_survey(sample_ore, plant), 27.0)
  expect Score.of(best_case.untouched) == Score { purity: 26.4, recovery: 88.7 }
  expect best_case.best is none and best_case.score() is none and best_case.copper_lost() is none
}
