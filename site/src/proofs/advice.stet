// Why advice that accounts for the best trials accounts for every way to assign the tanks.
part of advice

spec fn is_eligible(trial: Trial, survey: Survey, target: Percent) -> Bool {
  survey.trials.has(trial) and (trial.score.purity >= target or not survey.reaches(target))
}

// The trial that's held for this one's number of moves is at least as good.
spec fn is_held(best: [Trial?], trial: Trial, current: Layout, target: Percent) -> Bool {
  best.get(current.distance_to(trial.layout)) is some(some(held))
    and not is_better(trial.score, held.score, target)
}

spec fn are_best_of(
  best: [Trial],
  survey: Survey,
  current: Layout,
  now: Score?,
  target: Percent,
) -> Bool {
  (every held in best { is_eligible(held, survey, target) }) and every trial in survey.trials {
    (survey.reaches(target) and trial.score.purity < target)
      or not is_better(trial.score, now, target)
      or any held in best {
        current.distance_to(held.layout) == current.distance_to(trial.layout)
          and not is_better(trial.score, held.score, target)
      }
  }
}

spec fn covers(
  advice: [Suggestion],
  survey: Survey,
  current: Layout,
  now: Score?,
  target: Percent,
) -> Bool {
  (every it in advice { it.score.purity >= target or not survey.reaches(target) })
    and every trial in survey.trials {
      (survey.reaches(target) and trial.score.purity < target)
        or not is_better(trial.score, now, target)
        or is_matched(advice, trial.score, current.distance_to(trial.layout), target)
    }
}

proof fn covers_every_trial(
  survey: Survey,
  current: Layout,
  best: [Trial],
  advice: [Suggestion],
  now: Score?,
  target: Percent,
) {
  require are_best_of(best, survey, current, now, target)
  require every it in advice {
    any held in best { it.score == held.score }
  }

  require every held in best {
    not is_better(held.score, now, target)
      or is_matched(advice, held.score, current.distance_to(held.layout), target)
  }

  claim covers(advice, survey, current, now, target)
}

proof fn covers_a_plant(
  known: Surveyed,
  other: Plant,
  advice: [Suggestion],
  now: Score?,
  target: Percent,
) {
  require covers(advice, known.survey.value, Layout.of(known.plant), now, target)
  require is_a_ladder(advice, target), every it in advice { is_better(it.score, now, target) }
  claim if score_as(known, other) is some(score) {
    accounts_for(advice, score, moves_between(known.plant, other), now, target)
  }

  if score_as(known, other) is some(score) {
    no_short_cut(known.plant, other)

    // This is the step from the survey's trials to every plant.
    misses_nothing(known.survey.value, Layout.of(other))
    prove known.survey.trials.has(Trial { layout: Layout.of(other), score })
    if score.purity >= target or not known.survey.reaches(target) {
      prove not is_better(score, now, target)
        or is_matched(advice, score, moves_between(known.plant, other), target)
    }
  }
}
